.word-box {
  display: grid;
  grid-template: "field" "prompt" "offer" "list" minmax(0, 7.3rem) / minmax(0, 1fr);
  gap: 0.45rem;
}

.word-box input {
  grid-area: field;
  width: 100%;
  height: 2.9rem;
  padding: 0 1rem;
  border: 0;
  border-radius: 0.9rem;
  background: var(--milk);
  color: #1b2636;
  caret-color: currentcolor;
  font: bold 1.4rem var(--font-heading);
  letter-spacing: 0.04em;
}

.word-box input::placeholder { color: #6f7682; font: italic 1.15rem var(--font-heading) }

.beckoning #prompt { color: var(--gold) }

@media (prefers-reduced-motion: no-preference) {
  .beckoning input { animation: shake 160ms 3 }
}

@keyframes shake {
  25% { translate: -5px }
  75% { translate: 5px }
}

#prompt { grid-area: prompt; min-height: 2lh }
#offer { grid-area: offer }
.no-words { grid-area: list; color: var(--muted-foreground) }

.word-box :global([role="listbox"]) {
  grid-area: list;
  /* The widget sets a grid on the element itself, and the words should run on like text. */
  display: flex !important;
  flex-flow: row wrap;
  align-content: start;
  gap: 0.35rem;
  max-height: none;
  margin: -3px;
  padding: 3px;
  overflow-y: auto;
  border: 0;
  background: none;
  scrollbar-width: thin;
}

/* Undo, Start over and Hint come under this box, and are kept in view by limiting its height. Only
   the list's row can shrink, so a longer prompt takes its room from the list too.

   The limit is the window's height less --rest, which is what the rest of the page needs down to the
   foot of the tools. To work that out again, open a window of 1280 by 720, take the bottom of .tools
   less the height of .word-box, in rem, and add a margin of about 0.4:

                    mouse   --rest   touch screen
       free play    27.1    27.5     29.4
       word chain   31.4    31.8     34.0

   A touch screen has taller buttons, and --for-touch is the most that they add in either way.
   panel.tests fails if a length is too small. */
.word-box { --rest: 27.5rem; --for-touch: 0rem }
.chained { --rest: 31.8rem }

@media (pointer: coarse) {
  .word-box { --for-touch: 2.6rem }
}

@media (min-width: 1280px) and (min-height: 720px) {
  .word-box { max-height: calc(100dvh - var(--rest) - var(--for-touch)) }
}

/* In any short window that has the panel beside the dish, a chain's box is what fits in 720 pixels.
   That's 45rem less its --rest, rounded down. */
@media (min-width: 821px) and (max-height: 819px) {
  .chained { height: 13rem }
}

/* Under either limit, a chain gives up its margins to leave more for the list. */
@media (min-width: 1280px) and (min-height: 720px), (min-width: 821px) and (max-height: 819px) {
  .chained { margin-top: -0.5rem }
  .chained p { margin: 0 }
}

b {
  color: #111a27;
  text-decoration: underline 3px var(--dye);
  text-decoration-skip-ink: none;
  text-underline-offset: 3px;
}
