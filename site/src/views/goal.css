.goal { display: grid; gap: 0.5rem }

h3 { margin: 0 }

ul {
  display: flex;
  gap: 0.4rem;
  margin: 0 0 0.35rem;
  padding: 0;
  list-style: none;
}

li { flex: 0 1 2.75rem; min-width: 0 }
#strays li { flex-basis: 2.3rem }

.token {
  position: relative;
  display: grid;
  place-items: center;
  width: 100%;
  aspect-ratio: 1;
  padding: 0;
  border: 2px solid white;
  border-radius: 50%;
  background: var(--dye);
  color: white;
  font: bold 1.5rem / 1 var(--font-heading);
}

.token.stray {
  border-color: var(--dye);
  border-radius: 26%;
  background: white;
  color: var(--dye);
  font-size: 1.2rem;
}

.token[aria-pressed="true"] { box-shadow: 0 0 0 2px var(--background), 0 0 0 5px var(--gold) }

.tick {
  position: absolute;
  right: -0.4rem;
  bottom: -0.5rem;
  display: grid;
  place-items: center;
  width: 0.95rem;
  height: 0.95rem;
  border-radius: 50%;
  background: var(--gold);
  box-shadow: 0 0 0 2px var(--background);
  color: var(--background);
}

.tick :global(svg) { width: 0.7rem; height: 0.7rem; stroke-width: 4 }

/* On a phone the captions go beside the letters, to keep the field near the dish. */
@media (max-width: 820px) {
  .goal { grid-template-columns: 4.6rem minmax(0, 1fr); align-items: center }
  h3 { font-size: 0.68rem }
  ul { gap: 0.3rem; margin-bottom: 0.2rem }
  li { flex-basis: 2.3rem }
  .token { font-size: 1.2rem }
}
