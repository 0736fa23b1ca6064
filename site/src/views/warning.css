.place { position: relative; display: flex; justify-content: center; margin-bottom: 0.75rem }

.warning {
  display: flex;
  flex-wrap: wrap;
  align-items: center;
  gap: 0.3rem 0.75rem;
  padding: 0.4rem 0.6rem;
  border: 2px solid var(--agreed);
  border-radius: 0.75rem;
  color: var(--paper);
  background: var(--night);
}

p { margin: 0; font-size: min(0.95rem, 3.6vw); font-weight: 600; line-height: 1.25 }

/* A phone has no height to spare at a stall, so it hangs over the picture, clear of the speech. */
.over-stall { margin: 0 }
.over-stall .warning { position: absolute; z-index: 1; inset: 0.4rem auto auto 0.4rem; max-width: min(42%, 17rem) }
