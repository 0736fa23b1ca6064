.deal {
  display: grid;
  place-content: center;
  place-items: center;
  gap: 0.9rem;
  min-height: 24rem;
  padding: 1rem;
  text-align: center;
  outline: none;
  background: radial-gradient(closest-side, #ff9d8a26, transparent);
  animation: arrive 0.5s;
}

p, h2 { margin: 0 }
h2 { font: italic 700 1.9rem / 1 var(--font-heading) }

.rating { font-size: 2.4rem; line-height: 1; letter-spacing: 0.1em; color: var(--merchant) }
.agreed { --tile: var(--agreed); margin-block: 0.4rem; font-size: min(2.4rem, 9vw) }
.summary { color: var(--moonlight) }

.row { justify-content: center }
button { min-height: 3rem; padding-inline: 1.25rem; font-size: 1.05rem }

/* The buttons ignore the pointer as they fade in, so the second half of a double click can't pay. */
@keyframes arrive {
  from { opacity: 0; pointer-events: none }
  to { pointer-events: none }
}
