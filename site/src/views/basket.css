.basket { display: flex; gap: 0.6rem; margin: 0; padding: 0; list-style: none }

li { position: relative; padding: 0.4rem; border-radius: 50%; background: #0004; opacity: 0.55; filter: grayscale(1) }
li.bought, li[aria-current] { opacity: 1; filter: none }
li[aria-current] { box-shadow: 0 0 0 2px var(--merchant) }

b {
  position: absolute;
  inset: auto -0.35rem -0.2rem auto;
  width: 1.35rem;
  border-radius: 50%;
  font-size: 0.72rem;
  line-height: 1.35rem;
  text-align: center;
  color: var(--ink);
  background: #ffdf85;
}

@media (max-width: 40rem) {
  .basket {
    --icon-size: 1.6rem;
    justify-content: space-between;
    gap: 0;
    max-width: 16rem;
  }

  li { padding: 0.25rem }
  b { right: -0.4rem; width: 1.2rem; line-height: 1.2rem }
}

@media (max-width: 23rem) {
  b { right: -0.1rem }
}
