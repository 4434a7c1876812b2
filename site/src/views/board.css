/* The border is the dish's china rim. */
.board {
  position: relative;
  aspect-ratio: 1;
  scroll-margin: 0.5rem;
  border-radius: 50%;
  background: linear-gradient(150deg, #ffffff, #dfe6ea 55%, #aebcc6);
  box-shadow:
    inset 0 0 0 3px #f7fafc,
    inset 0 0 0 5px #2b559a,
    inset 0 0 0 7px #f1f5f8,
    0 24px 50px -10px rgb(0 0 0 / 0.65);
}

canvas, .board::before {
  position: absolute;
  inset: 3%;
  width: 94%;
  height: 94%;
  border-radius: 50%;
}

.board::before {
  content: "";
  background: var(--milk);
  box-shadow: 0 0 0 1px rgb(70 80 100 / 0.3);
}

/* The dye is pale while there are letters to read against it, and comes up in full at the end. */
#milk { opacity: 0.72; transition: opacity 1.5s }
#milk.finished { opacity: 1 }

/* A finger can scroll the page from here, except while it has a word to aim. */
.armed { cursor: crosshair; touch-action: none }

#dish:focus-visible { outline: 3px solid var(--gold); outline-offset: 2px }
