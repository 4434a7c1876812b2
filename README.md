# Soap Words in Milk

A puzzle in a web page. Colored letters float on milk. You drop a word on it like soap, and only the
letters in that word flee, trailing dye. Herd the target's letters into the ring and the strays out
of it, and the dish leaves a marbled picture of how you did it. The first twelve dishes spell a
message, and more follow without end.

It's written in Stet, whose pages are experimental. It has been tried only in Chromium.

    stet run --watch    # serves it at http://127.0.0.1:8080 (needs Node 22.15 or later)
    stet test           # most page tests need Chromium
    stet prove
    stet release        # writes the site to site/dist

## How to play

1. Type a word, or pick one under the field. Press letters in the panel to find words that push them.
2. Aim with the mouse, a finger or the arrow keys (Shift for small steps). Arrows show each push.
3. Click, lift your finger or press Enter to drop it. Letting go off the milk drops nothing.

Undo and Hint are free. Par is the number of drops that following every hint would take, and it can
be beaten. A solved dish can be watched again, or saved as a PNG. Progress is kept in the browser.

## The rules it keeps

These are **proved**, in site/src/rules:

- Only a word from the built-in list can be dropped.
- A letter that isn't in the dropped word doesn't move. One that is gets exactly one push for each
  time it appears, and no push brings it nearer to the soap. That a push really moves a letter with
  room to go, and how far, is only tested.
- The ring wins exactly when it holds the target's letters, counting repeats, and nothing else.
  Whether a place is inside the ring is one line of arithmetic, which is only tested.
- In every dish, each stray is in some listed word that has none of the target's letters, and the
  target's letters are all afloat with none to spare. This is checked each time a dish is poured,
  and it's proved that no dish gets past the check or stops meeting it.
- No letter comes to rest outside the dish, on another letter or across the ring's line.
- A solved dish takes no more drops, and a drop makes the very move that was forecast for it.
- Recording a game never changes another dish's best win, and an unfinished game changes none. A
  saved win is checked each time it's read, by playing its drops again, which is only tested.

These are **only tested**:

- Pouring a dish comes to an end, and the hints solve it. The tests solve the first 100 dishes.
- The shortest win is the one that's kept, and Undo puts back the letters and the dye.
- The same drops leave the same picture.
- All that the page shows and does: the drawing, the word finder, the score, the shelf, saving, and
  the mouse, touch and keys. Of the saved PNG only the name, size and caption's words are tested,
  and of the sound only the notes and the switch.

## What the brief left open

- Every floating letter in the word is pushed, however far off, but a near one goes further.
- Letters never shove each other. One whose landing place is taken settles beside it, and one that's
  hemmed in, as it can be against the rim, stays where it is. Soap can always be dropped behind it.
- A word can be used again, and one that pushes nothing still counts as a drop.
- A stray is never one of the target's letters, since no word could push it and spare the target.
- The list has about 4,100 common words, with few plurals or other endings.
- In a very long game the oldest dye sinks, to keep the page quick.

A saved game is only its drops. So changing the word list, how dishes are poured or how letters are
pushed can turn people's wins back into unsolved dishes. A test pins the first 60 dishes.

## The code

In site/src:

- rules/ has the game, with no page in it. Start with dish.stet.
- art/ turns moves into marbled dye, paint and notes. Dye is kept as outlines that currents stretch.
- session.stet, soap.stet, aiming.stet, saving.stet and speaker.stet hold the page's state.
- views/ draws it.

The page uses Stet's look, icons and combobox. It leaves out extra/undo, since a game already keeps
its moves to replay and save them, and widgets/shortcuts, since the keys only type and aim. It leaves
out widgets/toasts too, since each message has a fixed place beside the field that it's about.
