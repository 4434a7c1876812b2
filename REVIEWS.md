# Reviews

## 2027-01-09, of d09b31f

One small bug, in a message. No wrong push, wrong win or panic was found, and no save was lost
except in the ways that README.md names.

### What was tried

- The built page in Chromium, by mouse, keys and touch. The message's twelve dishes were won by Hint
  in both ways, each right on par. Also odd spellings, refused chain words, double clicks, a held
  Enter, a hint overtaken by Undo or a switch, the saved PNG, and eleven window sizes.
- Saving: 700 random steps in two tabs with the animation on, a tab that's frozen or comes back by
  Back, full storage, a save cut short, a killed browser, an attempt of 100 drops, and 300 wins in
  each way.
- The proved rules, by a checker written apart from them, on 7,152 drops in 300 dishes. The page
  read all 600 of those games as wins, and none once its last drop was cut off.
- The hints, in a native build of the rules. They solved the first 10,000 dishes in free play, the
  first 5,000 as chains, and 50,000 games that began with random drops.

### Bugs

1. **Free play says that words have been used up.** It's minor, and lasts about a second.
   - Input: in dish 1, in free play with motion on, drop GNU at (700, -300), YOURS at (500, 500) and
     TREES at (-900, 300). While E is still moving, click the field and type CA.
   - Right answer: nothing about used words. README.md says that a word can be used again in free
     play, and no word that begins with CA has been dropped.
   - What it did: the panel said "Every word that begins like that has been used."

### For the owner to decide

Each of these was seen. They're gaps that README.md names, or could be what's wanted.

1. **In a chain, some strays are nearly out of reach of any word that spares the target.** No listed
   word ends in J, Q or V, so a word that begins with one can only come first, or after a letter has
   run out. In dish 57, EAGER, the stray J starts in the ring, and all 22 words that push it and
   spare the target begin with J. Of the first 300 dishes, 22 have such a stray, the first being
   dish 27. They can all still be won. Should SPEC.md's promise about strays hold in a chain?
2. **A killed browser can lose a win.** Dish 1 was won with 7 seconds between drops, and Chromium was
   killed 15 seconds later. It reopened unsolved, at 1 drop.
3. **A win that ties replaces the earlier picture, with no warning.** Win dish 1 by GNU, DUO, BEE,
   press Play again, and win by GNU, YOURS, TREES. The first win is gone.
4. **A look at the other way ends Start over's Undo.** Drop CAT and DOG, and press Start over, Word
   chain and Free play. The attempt can't be brought back.
5. **Some controls are below the window's edge.** At 1280 by 720, "Undo brings back your attempt" and
   See your best are wholly out of view. In a chain at 1440 by 820, so are Undo, Start over and Hint,
   which end 899 pixels down, though they fit at 1440 by 790.
6. **A finger that lifts just off the milk can drop a hinted word.** After GNU and DUO in dish 1,
   press Hint, slide a finger to (-965, 322), on the rim, and lift it. BEE is dropped on the cross.
   README.md says that letting go off the milk drops nothing.
7. **"NEED pushes N and E twice"** reads as if both were pushed twice. N is pushed once.
8. **A save that's cut short opens as a new game, with no notice.** Its text is kept in storage, but
   the page has no way back to it. This took a save that was altered by hand.

## 2027-01-09, of 01b4658

A second look at the same code, where the first didn't go. Three bugs, of which none loses a save or
gives a wrong push or win.

### What was tried

All of it was in the release build, in Chromium on four cores. Phones were emulated.

- Jobs that overlap: the shelf's pictures, par, a chain's hint and Save the picture. Also opening
  twelve dishes in a burst, and leaving a dish while its picture is being saved.
- The field and its list: bursts of keys, a pick before Hint or Undo, a mouse resting on the list,
  and a pick or a drop in the middle of an IME's word.
- Where the page scrolls to on phones, upright and sideways, and forced colors.
- Blocked storage, storage cleared by another tab, a lost connection, a GPU crash, a tab that's still
  running the version before the forty words, and Undo in a chain saved before them.
- One win's dye, after Undo, Start over, a resize, Watch again and reloads, with and without motion.
  It was the same each time.
- The page against a native build. They agree on the par and the first hinted word of 150 chains.

### Bugs

1. **After a scroll down the shelf, a chain's Hint and Save the picture can take minutes.**
   - Input: in Word chain at 1280 by 800, with the hints' wins of dishes 1 to 100 saved, load the
     page. Scroll to the shelf's end with the wheel, in about 4 seconds. Press dish 101, then Hint.
   - Right answer: a hint in "a moment", as README.md says. Just before the scroll, the same hint
     took about 0.2 seconds.
   - What it did: it said "Looking for a hint…" for 140 seconds. With 30 wins that was 43 seconds,
     and with 150 it was 186. After the same scroll past 100 wins, saving dish 1's picture took 86
     seconds in place of 1. Par waits too: 15 seconds for dish 2 in free play, with 20 wins.
2. **On a small phone, a win scrolls the dish off the screen.**
   - Input: by touch, in a window of 375 by 553, win dish 1 by pressing Hint and tapping the cross,
     three times.
   - Right answer: the dish stays in view for its last swirl, since that picture is what SPEC.md
     gives for a win. Next dish then shows the next dish.
   - What it did: as the letters landed, the page scrolled until all of the milk was above the top
     edge, and the swirl played unseen. Next dish opened dish 2 out of sight too. It's the same at 360
     by 560 and 667 by 375, but not at 360 by 640, 390 by 664 or 844 by 390.
3. **Enter swaps a hinted or undone word for one that was picked earlier.** It's minor.
   - Input: in a fresh dish 1, click ADO in the words to try, and press Hint, which puts GNU in the
     field. Click the field, and press Enter twice.
   - Right answer: GNU is dropped on the cross at (700, -300). The field holds it, and the panel says
     "GNU pushes G, N and U. Try it on the cross."
   - What it did: the first Enter put ADO in the field and lost the hint, and the second dropped ADO
     at (0, 0). A chain's hint is swapped in the same way, and so is the word that Undo gives back.

### For the owner to decide

Each of these was seen, and none is in the first review's list.

1. **A tab left open from before the forty words can replace a shorter win.** With 83257b3 open in
   one tab, win dish 1 in today's page by GNU, YOURS, TREES. The old tab stays at GNU. Finish there by
   ZIP, DUO, BEE, and the best is that win in 4, with the win in 3 gone. It's the old page that does
   it, so it isn't counted as a bug, but adding more words would risk the same.
2. **Undo can take a word out of an old chain for good.** In a saved FIX, XYLOPHONE, EQUINOX, ZIP,
   Undo gives ZIP back and then refuses it. README.md names this, but the page gives no warning.
3. **Save the picture is ignored while another dish's picture is being made.** Press it on dish 11,
   which takes 3 seconds, then open a solved dish 2 and press it there. Only dish 11's file comes.
4. **A GPU crash wipes the pictures.** The solved dish and its picture on the shelf became plain milk,
   and weren't painted again, though the letters were.
5. **A lost connection can leave the shelf blank, with no notice.** With the server cut off after the
   page had loaded, one picture came in 20 seconds, with the message's twelve in view. That server
   sent no cache headers.
