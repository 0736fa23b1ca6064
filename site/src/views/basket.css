.basket { display: flex; justify-content: center; gap: 0.6rem; margin: 0; padding: 0; list-style: none }

li { position: relative; padding: 0.4rem; border-radius: 50%; background: #0004; opacity: 0.55; filter: grayscale(1) }
li.bought, li[aria-current] { opacity: 1; filter: none }
li[aria-current] { box-shadow: 0 0 0 2px var(--merchant) }

b {
  position: absolute;
  inset: auto -0.35rem -0.2rem auto;
  width: 1.35rem;
  border-radius: 50%;
  font-size: 0.72rem;
  line-height: 1.35rem;
  text-align: center;
  color: var(--ink);
  background: #ffdf85;
}

@media (max-width: 40rem) {
  .basket {
    --icon-size: 1.6rem;
    flex: 1;
    justify-content: space-between;
    gap: 0;
    max-width: 16rem;
    margin-right: auto;
    padding-right: 0.4rem;
  }

  li { padding: 0.25rem }
  b { right: -0.5rem; z-index: 1; width: 1.2rem; line-height: 1.2rem }
}
