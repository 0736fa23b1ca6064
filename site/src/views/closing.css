.closing-time {
  display: grid;
  grid-template-columns: repeat(auto-fit, min(27rem, 100%));
  justify-content: center;
  align-items: start;
  gap: 2rem;
}

.panel :global([role="tablist"]) { justify-content: space-evenly; gap: 0 }
.panel :global([role="tabpanel"]) { padding: 0 }

.best-moves { margin: 0.4rem 0 0; font-size: 0.9rem; text-align: center; color: var(--moonlight) }
