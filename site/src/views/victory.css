.victory { display: grid; gap: 0.6rem }
.victory > * { margin: 0 }

.won-word {
  color: var(--gold);
  font: bold 2.9rem / 1 var(--font-heading);
  letter-spacing: 0.06em;
}

.victory > .primary { height: 2.9rem; margin: 0.3rem 0 0.8rem; font-size: 1.05rem }

#recipe {
  display: flex;
  flex-wrap: wrap;
  gap: 0.4rem;
  padding: 0;
  list-style: none;
}

/* This marks the drop that's playing. */
.soap[aria-current="true"] { background: #fbe3a0 }

.victory > .keepsakes {
  display: grid;
  grid-template-columns: 1fr 1fr;
  gap: 0.5rem;
  margin: 0.8rem 0;
}

.save { grid-column: 1 / -1 }

blockquote {
  padding: 0;
  border: 0;
  color: var(--milk);
  font: italic 1.4rem / 1.3 var(--font-heading);
}

blockquote::first-letter { text-transform: uppercase }
