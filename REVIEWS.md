# Reviews

## 2027-01-09, of d09b31f

One small bug, in a message. No wrong push, wrong win or panic was found, and no save was lost
except in the ways that README.md names.

### What was tried

- The built page in Chromium, by mouse, keys and touch. The message's twelve dishes were won by Hint
  in both ways, each right on par. Also odd spellings, refused chain words, double clicks, a held
  Enter, a hint overtaken by Undo or a switch, the saved PNG, and eleven window sizes.
- Saving: 700 random steps in two tabs with the animation on, a tab that's frozen or comes back by
  Back, full storage, a save cut short, a killed browser, an attempt of 100 drops, and 300 wins in
  each way.
- The proved rules, by a checker written apart from them, on 7,152 drops in 300 dishes. The page
  read all 600 of those games as wins, and none once its last drop was cut off.
- The hints, in a native build of the rules. They solved the first 10,000 dishes in free play, the
  first 5,000 as chains, and 50,000 games that began with random drops.

### Bugs

1. **Free play says that words have been used up.** It's minor, and lasts about a second.
   - Input: in dish 1, in free play with motion on, drop GNU at (700, -300), YOURS at (500, 500) and
     TREES at (-900, 300). While E is still moving, click the field and type CA.
   - Right answer: nothing about used words. README.md says that a word can be used again in free
     play, and no word that begins with CA has been dropped.
   - What it did: the panel said "Every word that begins like that has been used."

### For the owner to decide

Each of these was seen. They're gaps that README.md names, or could be what's wanted.

1. **In a chain, some strays are nearly out of reach of any word that spares the target.** No listed
   word ends in J, Q or V, so a word that begins with one can only come first, or after a letter has
   run out. In dish 57, EAGER, the stray J starts in the ring, and all 22 words that push it and
   spare the target begin with J. Of the first 300 dishes, 22 have such a stray, the first being
   dish 27. They can all still be won. Should SPEC.md's promise about strays hold in a chain?
2. **A killed browser can lose a win.** Dish 1 was won with 7 seconds between drops, and Chromium was
   killed 15 seconds later. It reopened unsolved, at 1 drop.
3. **A win that ties replaces the earlier picture, with no warning.** Win dish 1 by GNU, DUO, BEE,
   press Play again, and win by GNU, YOURS, TREES. The first win is gone.
4. **A look at the other way ends Start over's Undo.** Drop CAT and DOG, and press Start over, Word
   chain and Free play. The attempt can't be brought back.
5. **Some controls are below the window's edge.** At 1280 by 720, "Undo brings back your attempt" and
   See your best are wholly out of view. In a chain at 1440 by 820, so are Undo, Start over and Hint,
   which end 899 pixels down, though they fit at 1440 by 790.
6. **A finger that lifts just off the milk can drop a hinted word.** After GNU and DUO in dish 1,
   press Hint, slide a finger to (-965, 322), on the rim, and lift it. BEE is dropped on the cross.
   README.md says that letting go off the milk drops nothing.
7. **"NEED pushes N and E twice"** reads as if both were pushed twice. N is pushed once.
8. **A save that's cut short opens as a new game, with no notice.** Its text is kept in storage, but
   the page has no way back to it. This took a save that was altered by hand.
