/* A page of a cloth-bound account book. Its top is fixed, so that the buttons stay under the pointer
   from a month of four weeks to one of six. */
.ledger {
  --rule: #d5c2a0;
  --red-ink: #9c2a24;
  --ring: var(--red-ink);
  --top: clamp(0.5rem, 50dvh - 24rem, 6rem);

  width: min(38rem, 100vw - 0.5rem);
  max-width: none;
  max-height: calc(100dvh - var(--top) - 0.5rem);
  margin: var(--top) auto auto;
  padding: 1rem 1.4rem 1.3rem;
  border: solid #7c2530;
  border-width: 0.35rem 0.35rem 0.35rem 1.1rem;
  border-radius: 0.4rem 1rem 1rem 0.4rem;
  font: 0.9rem / 1.35 var(--font-slip);
  color: var(--ink);
  background: linear-gradient(to right, #5b3a1a30, transparent 1.2rem) var(--paper);
  box-shadow: 0 1rem 3rem #000a;

  &::backdrop { background: #0c091cb8 }
}

.title, .months { display: grid; grid-template-columns: 2.75rem 1fr 2.75rem; align-items: center; margin: 0 }

h2, h3 { grid-column: 2; margin: 0; text-align: center; outline: none }
h2 { font: 700 1.5rem var(--font-heading) }
h3 { font: italic 1.2rem var(--font-heading) }

button { display: grid; place-content: center; width: 2.75rem; height: 2.75rem; padding: 0; border-radius: 50%; font-size: 1.2rem }
button:hover { background: #5b3a1a1c }
button[aria-disabled="true"] { opacity: 0.3; background: none; cursor: default }

dl, dd { margin: 0 }
dt { font: inherit; color: inherit }

.streaks { display: grid; grid-template-columns: 1fr 1fr; gap: 0; margin-block: 0.3rem; padding: 0.5rem 0; border-block: 2px dashed #b9a488; text-align: center }
.streaks dt { color: var(--faded-ink) }
.streaks dd { font: 700 1.3rem / 1.2 var(--font-heading) }
.streaks div:first-child dd { color: var(--red-ink) }

.sums { display: grid; grid-template-columns: repeat(auto-fit, minmax(14rem, 1fr)); gap: 0.1rem 2rem; margin-top: 0.8rem; padding-inline: 0.4rem }
.sums div, .sums dt { display: flex; flex: 1; align-items: baseline; gap: 0.4em }
.sums dt::after { content: ""; flex: 1; border-bottom: 2px dotted #b9a488 }
.sums dd { font-weight: 700 }

small { display: block; margin-top: 0.4rem; font-size: 0.78rem; text-align: center; color: var(--faded-ink) }

@media (max-width: 34rem) {
  .ledger { padding: 0.2rem 0.25rem 0.8rem; border-width: 0.35rem 0; border-radius: 0.5rem; background: var(--paper) }
}
