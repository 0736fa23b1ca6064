.help { --border: var(--panel-edge); width: min(36rem, 100vw - 1rem); border-color: var(--panel-edge); background: var(--panel) }

h2 { font: italic 700 1.5rem var(--font-heading); outline: none }
ol { display: grid; gap: 0.6rem; padding-left: 1.25rem }
b { color: var(--merchant) }
