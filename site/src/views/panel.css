.panel {
  display: grid;
  grid-template-columns: minmax(0, 1fr);
  align-content: start;
  gap: 0.8rem;
}

.score {
  display: flex;
  justify-content: space-between;
  align-items: baseline;
  padding-top: 0.7rem;
  border-top: 1px solid var(--border);
}

.score p { color: var(--muted-foreground); font-variant-numeric: tabular-nums }

.score strong { color: var(--foreground) }

.tools { display: flex; gap: 0.5rem }
.tools button { flex: 1 1 auto }
