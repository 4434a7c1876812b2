.shelf {
  max-width: 68rem;
  margin: 2rem auto 0;
}

.shelf > p { margin: 0.2rem 0 1.2rem; color: var(--muted-foreground) }
#shelf-way { color: var(--gold); white-space: nowrap }

ol {
  display: grid;
  grid-template-columns: repeat(6, minmax(0, 1fr));
  gap: 1.4rem clamp(0.8rem, 2.4vw, 1.8rem);
  margin: 0 0 2.5rem;
  padding: 0;
  list-style: none;
}

.saucer {
  display: grid;
  grid-template-columns: 100%;
  justify-items: center;
  gap: 0.1rem;
  width: 100%;
  padding: 0;
  background: none;
}

.milk {
  display: grid;
  place-items: center;
  width: 100%;
  height: auto;
  aspect-ratio: 1;
  margin-bottom: 0.7rem;
  outline: 4px solid #dfe6ea;
  outline-offset: -1px;
  border-radius: 50%;
  background: var(--milk);
  box-shadow: 0 10px 20px -6px rgb(0 0 0 / 0.6);
  transition: scale 150ms;
}

span.milk {
  outline-color: var(--border);
  background: #1a2d44;
  color: var(--muted-foreground);
  font: italic 2rem var(--font-heading);
}

.saucer:hover .milk { scale: 1.04 }
.saucer[aria-current="true"] .milk { outline-color: var(--gold) }

.word { color: var(--milk); font: bold 1.35rem var(--font-heading) }
.blank { color: var(--muted-foreground); letter-spacing: 0.2em }
small { color: var(--muted-foreground); text-align: center }
.count { white-space: nowrap }

/* On a phone a caption is wider than its picture, so it gets most of the gap too. */
@media (max-width: 820px) {
  ol { grid-template-columns: repeat(3, minmax(0, 1fr)); column-gap: 0.3rem; margin-inline: -0.3rem }
  .milk { width: calc(100% - 1.2rem) }
  .word { font-size: 1.15rem }
  small { font-size: 0.78rem }
}
