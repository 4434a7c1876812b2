.panel {
  display: grid;
  grid-template-columns: minmax(0, 1fr);
  align-content: start;
  gap: 0.8rem;
}

.score {
  display: flex;
  align-items: center;
  gap: 0.6rem;
  padding-top: 0.7rem;
  border-top: 1px solid var(--border);
}

.score h2 { margin: 0 auto 0 0 }
.score button[aria-pressed] { background: none }
.score p { margin: 0; color: var(--muted-foreground); font-variant-numeric: tabular-nums }

.score strong { color: var(--foreground) }

.segmented { display: flex; width: 100% }
.segmented button { flex: 1 }
.segmented button[aria-pressed="true"] { background: var(--gold); color: #1b2636 }

.tools { display: flex; gap: 0.5rem }
.tools button { flex: 1 1 auto }

.ways-back { display: flex; align-items: start; gap: 0.5rem }

/* This keeps its line while it's empty, so that nothing moves when it appears. */
#way-back { flex: 1; min-height: 1lh; margin: 0; color: var(--gold) }
