.victory { display: grid; gap: 0.6rem }
.victory > * { margin: 0 }

.won-word {
  color: var(--gold);
  font: bold 2.9rem / 1 var(--font-heading);
  letter-spacing: 0.06em;
}

.victory > .primary { height: 2.9rem; margin: 0.3rem 0 0.8rem; font-size: 1.05rem }

#recipe {
  display: flex;
  flex-wrap: wrap;
  gap: 0.4rem;
  padding: 0;
  list-style: none;
}

/* This marks the drop that's playing. */
.soap[aria-current="true"] { background: #fbe3a0 }

.victory > .keepsakes {
  display: flex;
  flex-wrap: wrap;
  gap: 0.5rem;
  margin: 0.8rem 0;
}

.keepsakes button { flex: 1; min-width: max-content }
.keepsakes .save { flex-basis: 100% }

blockquote {
  padding: 0;
  border: 0;
  color: var(--milk);
  font: italic 1.4rem / 1.3 var(--font-heading);
}

blockquote::first-letter { text-transform: uppercase }
