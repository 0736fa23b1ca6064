.slip {
  padding: 1.6rem 1.4rem;
  font: 0.9rem / 1.35 var(--font-slip);
  color: var(--ink);
  background: var(--paper);
  outline: none;

  /* This tears the top and the bottom into teeth. */
  mask:
    conic-gradient(from 135deg at top, #000 90deg, transparent 0) top / 14px 51% repeat-x,
    conic-gradient(from -45deg at bottom, #000 90deg, transparent 0) bottom / 14px 51% repeat-x;
}

h2, p { margin: 0; text-align: center }
h2 { font: 700 1.5rem var(--font-heading) }

ol { display: grid; gap: 0.7rem; margin: 0.7rem 0; padding: 0.8rem 0; border-block: 2px dashed #b9a488; list-style: none }

.amount, .working { display: flex; align-items: baseline; justify-content: space-between; gap: 0.4em }
.amount i { flex: 1; border-bottom: 2px dotted #b9a488 }

small { display: block; font-size: 0.78rem; color: var(--faded-ink) }

.total { font-size: 1.3rem; font-weight: 700 }
.streak { margin-top: 0.7rem; padding-top: 0.8rem; border-top: 2px dashed #b9a488; font-size: 1.1rem; font-weight: 700 }
.thanks { margin-top: 0.8rem }

@media (prefers-reduced-motion: no-preference) {
  .slip { animation: unroll 1.2s steps(16) }
}

@keyframes unroll { from { clip-path: inset(0 0 100%) } to { clip-path: inset(0) } }
