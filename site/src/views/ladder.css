.ladder { display: block; width: 100%; max-width: 27rem; margin: auto; text-anchor: middle }

.rule { stroke: #ffffff14 }
.tick { font-size: 13px; fill: var(--moonlight) }

.note { font-size: 16px; fill: var(--paper) }
.note rect { fill: var(--panel-edge) }
.walked { font-weight: 700; fill: var(--merchant) }

.best path { stroke: #a5e887; stroke-width: 2; stroke-dasharray: 2 6; stroke-linecap: round }
.best text { font-size: 15px; font-weight: 700; fill: #a5e887 }

.rope { fill: none; stroke: #8a6a48; stroke-width: 5; stroke-linecap: round }
.twist { stroke: #c9a877; stroke-width: 3; stroke-dasharray: 3 6 }

.missing { fill: var(--panel); stroke: var(--moonlight); stroke-width: 1.5; stroke-dasharray: 4 4 }

.merchant { --side: var(--merchant) }
.shopper { --side: var(--shopper) }
.both { --side: var(--agreed); filter: drop-shadow(0 0 10px #ff9d8a99) }

.plank { fill: var(--ink) }
.plank > rect { fill: var(--side); stroke: var(--side); stroke-width: 1.5; transition: fill 0.4s }
.plank circle { fill: #fff8 }
.word { font: 700 18px var(--font-heading); letter-spacing: 0.5px }
.price { font-size: 14px; font-weight: 700 }

.preview { fill: var(--side) }
.preview > rect { fill: var(--panel); stroke-dasharray: 6 4 }
.preview circle { fill: #fff1 }
