.panel {
  display: grid;
  grid-template-columns: minmax(0, 1fr);
  align-content: start;
  gap: 0.8rem;
}

.score {
  display: flex;
  justify-content: space-between;
  align-items: baseline;
  padding-top: 0.7rem;
  border-top: 1px solid var(--border);
}

.score p { color: var(--muted-foreground); font-variant-numeric: tabular-nums }

.score strong { color: var(--foreground) }

.tools { display: flex; gap: 0.5rem }
.tools button { flex: 1 1 auto }

.victory { display: grid; gap: 0.6rem }

.victory p { margin: 0 }

.won-word {
  color: var(--gold);
  font: bold 2.9rem / 1 var(--font-heading);
  letter-spacing: 0.06em;
}

.victory .primary { height: 2.9rem; margin: 0.3rem 0 0.8rem; font-size: 1.05rem }

#recipe {
  display: flex;
  flex-wrap: wrap;
  gap: 0.4rem;
  margin: 0 0 0.8rem;
  padding: 0;
  list-style: none;
}
