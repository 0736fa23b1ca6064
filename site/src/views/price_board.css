.legend { display: flex; flex-wrap: wrap; align-items: baseline; gap: 0 1em; margin-bottom: 0.5rem; font-size: 0.8rem }
.legend span { color: var(--stride) }

h2 { margin: 0 auto 0 0; font: italic 1.2em var(--font-heading) }

.keys { display: grid; grid-template-columns: repeat(9, minmax(0, 1fr)); gap: 5px }

.key {
  display: grid;
  place-content: center;
  place-items: center;
  gap: 2px;
  height: 3.3rem;
  padding: 0;
  border-radius: 0.45rem;
  color: var(--moonlight);
  background: #1c1738;
  touch-action: manipulation;
  transition: background 0.15s;
}

.lit, .lit:hover { color: var(--ink); background: var(--stride); box-shadow: inset 0 -3px #0003 }
.key:hover { filter: brightness(1.08) }
.key[aria-pressed="true"] { box-shadow: 0 0 0 2px var(--panel), 0 0 0 4px white }

.letter { font: 700 1.2rem / 1 var(--font-heading) }
sub { margin-left: 2px; font: 700 0.78rem / 0 var(--font-sans); vertical-align: -0.1em }

.makes { font: 700 0.7rem / 1 var(--font-sans); white-space: nowrap }
.key:not(.lit) .makes { text-decoration: line-through }

@media (max-width: 40rem) {
  .legend { gap: 0 0.7em; font-size: 0.68rem }
  .keys { grid-template-columns: repeat(7, minmax(0, 1fr)); gap: 4px }
  .key { height: 2.75rem }
  .makes { font-size: min(0.62rem, 2.6vw) }
}
