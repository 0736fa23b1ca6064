table { display: table; width: 100%; margin: 0; table-layout: fixed; border-collapse: collapse; font: inherit }
tr { background: none }

th { padding: 0 0 0.2rem; border-bottom: 3px double var(--red-ink); font: inherit; font-size: 0.78rem; text-align: center; color: var(--faded-ink) }

/* A cell's height is only its least, and lets the link fill it. */
td { height: 4.6rem; padding: 0; border: 1px solid var(--rule); vertical-align: top; color: var(--faded-ink) }

a { display: flex; flex-direction: column; align-items: center; height: 100%; padding-bottom: 2px; border-radius: 0; line-height: 1.15; text-align: center; text-decoration: none; color: var(--ink) }
a.on-time { background: #f4b94250 }
a:hover { background: #5b3a1a1c }
a:focus-visible { outline: 2px solid var(--red-ink); outline-offset: -2px }

.date { display: block; width: 1.5em; margin: 0.15rem auto 0.05rem; border-radius: 50%; font: 0.95rem / 1.5 var(--font-heading); text-align: center; white-space: nowrap }
a .date { font-weight: 700 }
[aria-current] .date { width: 1.9em; border-radius: 1em; color: var(--paper); background: var(--red-ink) }

.bought { font-size: 0.8rem; white-space: nowrap }

.stars { font-size: 0.75rem; white-space: nowrap }
.stars b { font-size: 1.25em }
.stars i { font: 1.2em / 1 var(--font-sans); color: #a8660a }

.stamp { font: 0.72rem / 1.2 var(--font-sans) }
.flawless { padding-inline: 0.4em; border-radius: 0.25em; white-space: nowrap; color: var(--paper); background: #23664a }
.late { font-style: italic; color: var(--red-ink) }

@media (max-width: 34rem) {
  td { height: 3.7rem }
  a { font-family: var(--font-sans) }
  .date { font-size: 0.85rem }
  .bought { font-size: 0.72rem }
  .stamp { font-size: min(0.72rem, 3.1vw) }
  .flawless { padding-inline: 1px }
  .stars { font-size: min(0.72rem, 3vw) }
  .stars i { font-size: 1em }
}
