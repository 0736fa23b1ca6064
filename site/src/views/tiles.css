.priced-word { display: flex; align-items: center; gap: 0.12em }

.tile {
  position: relative;
  display: grid;
  place-items: center;
  flex: none;
  width: 1.6em;
  height: 1.75em;
  border-radius: 0.2em;
  font: 700 1em / 1 var(--font-heading);
  color: var(--ink);
  background: var(--tile, var(--merchant));
  box-shadow: inset 0 -0.12em #0003, inset 0 0.06em #fff8;
  animation: flip 0.35s ease-out;
}

sub { position: absolute; inset: auto 0.25em 0.45em auto; font: 700 max(0.38em, 9px) / 1 var(--font-sans) }

.coins {
  display: grid;
  place-items: center;
  flex: none;
  width: 2.3em;
  height: 2.3em;
  margin-left: 0.3em;
  border-radius: 50%;
  font: 700 0.62em / 1 var(--font-sans);
  color: var(--ink);
  background: #ffdf85;
  box-shadow: inset 0 0 0 0.12em #c98a1b, inset 0 0 0 0.24em #fff1c0;
}

@keyframes flip { from { transform: rotateX(90deg) } }

@media (prefers-reduced-motion) { .tile { animation: none } }
