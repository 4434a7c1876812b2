.word-box {
  display: grid;
  grid-template: "field" "prompt" "offer" "list" 7.3rem / minmax(0, 1fr);
  gap: 0.45rem;
}

.word-box input {
  grid-area: field;
  width: 100%;
  height: 2.9rem;
  padding: 0 1rem;
  border: 0;
  border-radius: 0.9rem;
  background: var(--milk);
  color: #1b2636;
  caret-color: currentcolor;
  font: bold 1.4rem var(--font-heading);
  letter-spacing: 0.04em;
}

.word-box input::placeholder { color: #6f7682; font: italic 1.15rem var(--font-heading) }

.beckoning #prompt { color: var(--gold) }

@media (prefers-reduced-motion: no-preference) {
  .beckoning input { animation: shake 160ms 3 }
}

@keyframes shake {
  25% { translate: -5px }
  75% { translate: 5px }
}

#prompt { grid-area: prompt; min-height: 2lh }
#offer { grid-area: offer }
.no-words { grid-area: list; color: var(--muted-foreground) }

.word-box :global([role="listbox"]) {
  grid-area: list;
  /* The widget sets a grid on the element itself, and the words should run on like text. */
  display: flex !important;
  flex-flow: row wrap;
  align-content: start;
  gap: 0.35rem;
  max-height: none;
  margin: -3px;
  padding: 3px;
  overflow-y: auto;
  border: 0;
  background: none;
  scrollbar-width: thin;
}

/* In a large window the list gives up whatever room it takes to keep Undo, Start over and Hint in
   view. The lengths are what the rest of the panel needs, which is more with a touch screen. */
@media (min-width: 1280px) and (min-height: 720px) {
  .word-box {
    --rest: 27.5rem;
    grid-template-rows: auto auto auto minmax(0, 7.3rem);
    max-height: calc(100dvh - var(--rest) - var(--for-touch, 0rem));
  }

  .chained { --rest: 31.8rem; margin-top: -0.5rem }
  .chained p { margin: 0 }
}

@media (pointer: coarse) {
  .word-box { --for-touch: 2.6rem }
}

/* In a short window the chain takes its room from the list. The box's height is fixed, so a longer
   prompt does too, and Undo, Start over and Hint stay in view. */
@media (min-width: 821px) and (max-height: 819px) {
  .chained { grid-template-rows: auto auto auto minmax(0, 1fr); height: 13rem; margin-top: -0.5rem }
  .chained p { margin: 0 }
}

b {
  color: #111a27;
  text-decoration: underline 3px var(--dye);
  text-decoration-skip-ink: none;
  text-underline-offset: 3px;
}
