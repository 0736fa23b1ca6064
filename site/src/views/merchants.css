.feature { fill: none; stroke: var(--ink); stroke-width: 3.5; stroke-linecap: round; transition: 0.3s }

.brow.content, .brow.pleased { transform: rotate(8deg) }
.brow.wary { transform: translateY(6px) }
.brow.cross { transform: rotate(-22deg) translateY(7px) }

@media (prefers-reduced-motion: no-preference) {
  .head { animation: sway 5s ease-in-out infinite alternate }
  .open-eye { animation: blink 5s infinite }
}

@keyframes sway { from { rotate: -2deg } to { rotate: 2deg } }
@keyframes blink { 0%, 94%, 100% { scale: 1 } 97% { scale: 1 0.1 } }
