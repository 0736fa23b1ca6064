.deal {
  display: grid;
  place-content: center;
  place-items: center;
  gap: 0.9rem;
  min-height: 24rem;
  padding: 1rem;
  text-align: center;
  outline: none;
  background: radial-gradient(closest-side, #ff9d8a26, transparent);
}

p, h2 { margin: 0 }
h2 { font: italic 700 1.9rem / 1 var(--font-heading) }

.rating { font-size: 2.4rem; line-height: 1; letter-spacing: 0.1em; color: var(--merchant) }
.agreed { --tile: var(--agreed); margin-block: 0.4rem; font-size: min(2.4rem, 9vw) }
.summary { color: var(--moonlight) }

.row { justify-content: center }
button { min-height: 3rem; padding-inline: 1.25rem; font-size: 1.05rem }

/* The ladder has a Take back too, which is in sight wherever it stands beside the stall. */
@media (width > 62rem) {
  .take-back { display: none }
}

/* Pay has a row to itself, and the other two share one. */
@media (max-width: 40rem) {
  .deal { gap: 0.6rem; padding-inline: 0.6rem }
  .row { justify-self: stretch }
  button { flex: 1 1 0; padding-inline: 0.5rem; font-size: min(1.05rem, 4.5vw); white-space: nowrap }
  .primary { flex-basis: 100% }
}

@media (prefers-reduced-motion: no-preference) {
  .rating { animation: pop 0.6s cubic-bezier(0.3, 2, 0.6, 1) }
}

@keyframes pop { from { scale: 0.4; rotate: -12deg } }
