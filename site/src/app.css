.page { max-width: 78rem; margin: auto; padding: 0.75rem 1.25rem 1.25rem; background: none }

header { display: flex; flex-wrap: wrap; align-items: center; gap: 0.5rem 1.5rem; margin-bottom: 0.75rem }
hgroup { flex: 1 }
h1 { margin: 0; font-size: min(4.6vw, 1.75rem); white-space: nowrap; color: var(--merchant) }
hgroup p { margin: 0; font-size: 0.85rem; color: var(--moonlight) }
hgroup a { white-space: nowrap }

main { display: grid; grid-template-columns: minmax(0, 9fr) minmax(0, 5fr); gap: 1.25rem }

.booth {
  display: grid;
  grid-template: auto 1fr / minmax(0, 1fr);
  overflow: hidden;
  border-radius: 1rem;
  background: var(--panel);
  box-shadow: 0 1rem 2.5rem #0006;
}

@media (max-width: 62rem) {
  main { grid-template-columns: minmax(0, 1fr) }
}

@media (max-width: 40rem) {
  .page { padding: 0.5rem }
  header { column-gap: 0.5rem }

  /* The heading has a row to itself, so that a link in it doesn't wrap and push the moves down. */
  hgroup { flex-basis: 100% }
}

@media (max-width: 23rem) {
  header > :global(button svg) { display: none }
}
