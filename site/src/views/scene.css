.scene {
  --stripe: 2.75rem;
  position: relative;
  display: grid;
  grid-template-columns: minmax(0, 4fr) minmax(min-content, 3fr);
  align-items: end;
  background: radial-gradient(ellipse at 30% 70%, #ffc46640, transparent 60%) var(--wall);
}

/* The awning. */
.scene::before {
  content: "";
  position: absolute;
  inset: 0 0 auto;
  height: calc(var(--stripe) * 0.8);
  background: repeating-linear-gradient(90deg, var(--cloth) 0 var(--stripe), var(--paper) 0 calc(2 * var(--stripe)));
  mask:
    linear-gradient(#000 50%, transparent 0),
    radial-gradient(closest-side, #000 97%, transparent) 0 0 / var(--stripe) 100%;
}

/* The lights hang from above the picture, on a screen where the speech is taller than it. */
svg { display: block; width: 100%; overflow: visible }

.speech {
  position: relative;
  align-self: center;
  margin: var(--stripe) 1rem 0.6rem 0.5rem;
  padding: 0.8rem 1rem 1rem;
  border-radius: 1rem;
  font-size: 1.8rem;
  color: var(--ink);
  background: var(--paper);
  box-shadow: 0 0.4rem 1rem #0005;
}

.speech::before {
  content: "";
  position: absolute;
  inset: 50% calc(100% - 1px) auto auto;
  border: 0.4em solid transparent;
  border-right: 0.55em solid var(--paper);
}

h2 { margin: 0; font: 700 0.72rem var(--font-sans); letter-spacing: 0.06em; text-transform: uppercase; color: var(--faded-ink) }

.speech p { min-height: 2.6em; margin: 0.3rem 0 0.5rem; font: italic 1rem / 1.3 var(--font-heading) }

/* The edge of the counter, which everything in the picture stands on. */
.ledge {
  grid-column: 1 / -1;
  padding: 0.3rem 46% 0.3rem 0;
  border-top: 4px solid #b57a45;
  font-size: 0.85rem;
  font-weight: 600;
  text-align: center;
  background: #6f4023;
}

.ledge p { margin: 0 }
.aim { display: none; white-space: nowrap; color: #a5e887 }

.tea { fill: #e8832a; scale: 1 0; transition: scale 0.7s }
.steam { fill: none; stroke: white; stroke-width: 2; stroke-linecap: round; opacity: 0; transition: opacity 0.7s }
.full .tea { scale: 1 }
.full .steam { opacity: 0.4 }

/* Here the ladder, which also has the best price, is below the stall and not beside it. */
@media (max-width: 62rem) {
  .ledge { display: flex; justify-content: space-between; gap: 0.5rem; padding-inline: 1.25rem; text-align: left }
  .aim { display: block }
}

@media (max-width: 40rem) {
  .scene { --stripe: 1.5rem }
  .speech { margin-inline: 0 0.4rem; padding: 0.5rem; font-size: min(1.2rem, 5vw) }
  .speech p { min-height: 3.9em; margin-block: 0.2rem; font-size: 0.78rem }
  h2 { font-size: 0.6rem; letter-spacing: 0 }
  .ledge { padding: 0.15rem 0.75rem; font-size: min(0.85rem, 3.8vw) }
}
