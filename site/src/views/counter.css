.counter { display: grid; grid-template-columns: minmax(0, 1fr); gap: 0.75rem; align-content: space-between; padding: 1.1rem 1.25rem }

.draft { display: flex; flex-wrap: wrap; align-items: center; gap: 0 1.5rem }

.offer { --tile: var(--shopper); display: flex; align-items: center; gap: 0.2em; padding-bottom: 1.3rem; font-size: 2rem }

h2 { width: min-content; margin: 0 0.5rem 0 0; font: italic 1rem / 1.2 var(--font-heading); text-align: right; overflow-wrap: normal }

.offer button { position: relative; width: auto; padding: 0; border-radius: 0.2em; font-size: 1em }
.offer button[aria-pressed="true"] { --tile: #e4fffb; box-shadow: 0 0 0 2px var(--panel), 0 0 0 4px var(--shopper) }

.dots { position: absolute; inset: calc(100% + 8px) 0 auto; display: flex; flex-wrap: wrap; justify-content: center; gap: 2px }
.dots i { width: 5px; height: 5px; border-radius: 50%; background: var(--stride) }

.advice { flex: 1 1 15rem; min-height: 4.2em; margin: 0; line-height: 1.4 }

.moves { display: grid; grid-template-columns: 1fr 1fr; gap: 0.75rem }
.moves button { min-height: 3.25rem; padding-inline: 0.5rem; font-size: 1.05rem; line-height: 1.2 }
.moves small { display: block; font-size: 0.75rem; font-weight: 400; color: var(--moonlight) }

@media (max-width: 40rem) {
  .counter { gap: 0.5rem; padding: 0.8rem 0.6rem }
  .offer { margin: auto; font-size: min(1.7rem, 7vw) }
  .advice { min-height: 2.8em; font-size: 0.85rem; text-align: center }
}

@media (max-width: 23rem) {
  .moves :global(svg) { display: none }

  /* There's always room for the longest advice, so that the keys don't move between two taps. */
  .advice { min-height: 4.2em }
}
