.page { max-width: 78rem; margin: auto; padding: 0.75rem 1.25rem 1.25rem; background: none }

header { display: flex; align-items: center; gap: 0.5rem; margin-bottom: 0.75rem }
hgroup { flex: 1 }
.to-ledger { margin-left: 1rem }
h1 { margin: 0; font-size: min(4.6vw, 1.75rem); white-space: nowrap; color: var(--merchant) }
hgroup p { margin: 0; font-size: 0.85rem; color: var(--moonlight) }
hgroup a { white-space: nowrap }

main { display: grid; grid-template-columns: minmax(0, 9fr) minmax(0, 5fr); gap: 1.25rem }

.booth {
  display: grid;
  grid-template: auto 1fr / minmax(0, 1fr);
  overflow: hidden;
  border-radius: 1rem;
  background: var(--panel);
  box-shadow: 0 1rem 2.5rem #0006;
}

@media (max-width: 62rem) {
  main { grid-template-columns: minmax(0, 1fr) }
}

/* The title shares a row with the narrower button, and the shopping list with the wider one. */
@media (max-width: 58rem) {
  header { display: grid; grid-template-columns: minmax(0, 1fr) auto auto; column-gap: 0 }
  hgroup { grid-area: 1 / 1 / 2 / 3 }
  header > :global(button) { grid-area: 2 / 2 / 3 / 4; margin-left: 0.5rem }
  header > button.to-ledger { grid-area: 1 / 3 }
}

@media (max-width: 40rem) {
  .page { padding: 0.5rem }
  header > :global(button) { padding-inline: 0.55rem }

  /* These leave room for a link under the title, which would push the moves down if it wrapped. */
  hgroup p { font-size: min(0.8rem, 3.6vw) }
  .to-ledger :global(svg) { display: none }

  /* On a touch screen, a button is taller than the title and its link. */
  .to-ledger { margin-block: -0.25rem }
}

@media (max-width: 23rem) {
  header > :global(button svg) { display: none }
}
