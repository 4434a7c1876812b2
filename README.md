# Soap Words in Milk

This is a puzzle in a web page. Colored letters float in a dish of milk. You drop a word on the milk
like soap, and only the letters in that word flee, trailing dye. You win by herding the letters of a
target word into a ring and the stray letters out of it, which leaves a marbled picture of how you
did it. The targets of the first twelve dishes spell a message, and more dishes follow without end.

## Start the game

You need Stet, and Node 22.15 or later. Run this, and open http://127.0.0.1:8080.

    stet run --watch

Stet's pages are experimental, and the game has been tried only in Chromium.

## Win dish 1

The target is ONE. Its three letters float outside the ring, and the strays G and U are inside it.
A letter flees straight away from the soap, so drop the soap behind the letter that you want to move.

1. Press Hint. It puts GNU in the field, and a cross just right of the N. Click the cross. The N
   flees into the ring, and the G is driven out.
2. Press Hint again, and click the cross to drop DUO behind the O. The O goes in, and the U goes out.
3. Press Hint once more, and click the cross to drop BEE behind the E. BEE has two Es, so the E is
   pushed twice, which takes it into the ring. You've won in 3 drops.

Press Next dish, and try one without hints. Type a word or pick one under the field, and press
letters in the panel to find words that push them. Aim with the mouse, a finger or the arrow keys,
with Shift for small steps. Arrows show each push. Click, lift your finger or press Enter to drop.

## What is proved, and what is only tested

Each rule below is listed as proved or as only tested. A proved rule holds for every input. But the
proofs cover the game and its record of progress, and not the page around them. So it's only tested
that each click, key and button uses the right rule, that the screen shows what the rules gave, and
that the browser stores the record, shares it between tabs and files each game under the right dish
and way.

It isn't proved that a dish can be won, or that pouring one always finishes. The proofs about dishes
and saved games assume that it finishes. No test pins par's limit of 100, or just when dye sinks.

## The rules

### Drops and the ring

These are **proved**. The dish has a radius of 1000 units.

- Only a word from the built-in list can be dropped, and only on the milk. It counts as a drop even
  if it pushes nothing.
- A letter gets exactly one push for each time that it appears in the word, however far off it is.
  No other letter moves, and no push leaves a letter nearer to the soap.
- With room to land, a pushed letter goes straight away from the soap by about 70 to 400 units, and
  further the nearer the soap is.
- If the rim, the ring's line or another letter is where it would land, it tries other places, and
  takes a clear one that's farther from the soap. It stays put only if it finds none.
- No part of a letter comes to rest outside the dish, on another letter or across the ring's line,
  and there's milk to drop soap on all round every letter.
- The ring wins exactly when it holds the target's letters, counting repeats, and nothing else. Each
  of those is then wholly inside the ring, and each stray is wholly outside.
- A drop does just what was forecast for it, to the dish as the last drop left it. A solved dish
  takes no more drops. Undoing a drop takes back the last one and nothing else.

These are **only tested**:

- Each push has an exact length, and a letter whose place is taken settles close to it.
- A letter that's hemmed in can be freed. Soap behind it at the rim usually does that, but in the
  tightest crowd the soap has to be dropped elsewhere.

### Dishes

It's **proved** that every target is a listed word. These are **checked each time a dish is
poured**, and it's proved that no dish gets past the check:

- The target's letters are all afloat with none to spare, so a stray is never one of them. Each stray
  is in some listed word that has none of them. It's proved that no drop changes that.
- For each stray there's a drop that really moves it, and leaves the target's letters where they
  are. That's promised only for the first drop. Later a player can crowd a stray, and a chain may
  have used such a word or find it hard to reach, since no listed word ends in J, Q or V.

It's **only tested** that pouring ends, and that in the first 200 dishes each stray can be driven
right out of the ring by a word that spares the target.

### Words, and the two ways to play

Every dish can be played in free play, where a newcomer starts, or as a Word chain, with the same
pushes and ring. These are **proved**:

- Free play takes any listed word, as often as you like.
- A chain's first word is any listed word, and each later one must begin with the last letter of the
  one before. When no unused word begins with that letter, any unused word may come next.
- A chain has no word twice, but Undo frees the word that it takes back.
- A chain takes just the words that keep those rules, and a word that it refuses has no forecast.
  Until it's won or has used the whole list, there's a word that it can drop.
- The word finder offers only words that can be dropped just then, and while there's one, it has
  some words to try.

These are **only tested**:

- The list has 4,187 common words, with few plurals or other endings. Each spelling is its own word,
  so a chain may have both STAR and STARS, and COMPUTER is listed though COMPUTERS isn't.
- A search finds the words that it should. Pressing a letter in the panel begins a new search, so it
  empties the field, even of a hinted word.
- The panel shows the chain so far and the letter to come. If the word in the field breaks the chain,
  the panel says why and offers no other, so that Enter can't swap it.
- When no word that fits the chain helps one of the letters, the words to try include some that push
  little and end in different letters.
- Switching ways opens the same dish in the other way, and pressing the way that's on doesn't reopen
  it. A switch affects only its own tab, but a reload opens the way and dish last chosen in any tab.
- Each way has its own attempts, wins, hints and par, and nothing that's done in one changes the
  other's. All the rules below go by the way that's on.

### Hints, par and Undo

It's **proved** that a hint's cross pulls the pointer onto it just when the pointer is on the milk
and less than 80 units away. A pointer that's off the milk stays off it. These are **only tested**:

- Hint and Undo are free. Hint puts a word in the field and a cross on the milk, and Undo puts back
  the word that it took. Enter keeps that word and any cross, whatever was picked before.
- Off the milk there are no arrows, and letting go there keeps the word and the cross.
- Par is the number of drops that following every hint would take, and it can be beaten. A target
  with three or four like letters can take dozens of hints, and past 100 it would have no par.
- In both ways, the hints solve the first 100 dishes, and dishes that careless drops have left in a
  heap. As chains, the message's twelve take at most 15 drops each.
- A chain's hint can always be dropped, and there's one until the whole list is used. It may be a
  long word, or push nothing to reach a better letter. It takes a moment, and is thrown away if you
  have typed or moved on by then.
- After Start over or Play again, Undo brings back the whole game and its dye, and the panel says so.
  That offer ends when you open a dish, see your best or reload. It also ends when any tab makes a
  drop on that dish, or saves an attempt there by its own Undo.

### Wins and saved games

These are **proved**:

- Each dish keeps one win, which is the shortest, or the later of two that tie. An unfinished game
  changes no win, and saving one dish changes no other dish's win or attempt.
- A saved win or attempt reads back as the very same game. A save is read only as far as its drops
  keep the rules, and it counts as a win only if they solve the dish.
- There's one exception, for chains that were saved before the forty words in added_words.txt were
  listed. Up to its first added word, a saved chain may keep the rules by the original list, in which
  X runs out after FIX, XYLOPHONE and EQUINOX. A save has no date, so that goes for an altered one
  too. Every new drop goes by the whole list, so a word that Undo takes back there may be refused.
- Start over and Play again remove the saved attempt only if it's the game that's being cleared.
  Undo then saves that attempt again, unless another has been saved there since. None of them
  changes a saved win or any other attempt.
- Next dish goes to a dish that has no win, and past the message only once all twelve of its dishes
  are won. The whole message is given when all twelve are won, and not before.

These are **only tested**:

- Progress is kept in the browser, and a save from before Word chain belongs to free play.
- Anything that's saved after a winning drop isn't read, and doesn't spoil the win.
- A dish that has both a win and an attempt opens at the attempt. Its letters are in place at once,
  and its dye takes some seconds to catch up.
- A tab plays the attempt that's saved for its dish, so it follows another tab's drops there. An
  attempt that another tab has won or given up stays on show, but is no longer saved, so See your
  best has no way back to it.
- While you try to beat a win, See your best shows it, and Back to your attempt opens the attempt as
  it's saved just then. Looking changes nothing, and another tab's drops don't interrupt it.
- Neither See your best nor any word is offered while a winning drop's letters are still moving.

### The pictures and the page

These are **only tested**:

- A letter sheds dye along its way, and Undo puts it back. The same drops leave the same picture.
- The oldest dye sinks, to keep the page quick. In a crowded dish the first pools can start to go
  after six drops, and the first trails after about eighteen. The shelf may keep a little more.
- A solved dish can be watched again, or saved as a PNG that has the finished dye and the target as
  its title. A chain's PNG says "Word chain".
- A win doesn't scroll the page. Next dish takes the focus, so Enter goes on, and both it and Watch
  again bring the whole dish into view.
- The shelf paints the pictures that are in view, and begins one again if it was scrolled away
  unfinished. After a scroll past 30 or 100 wins, a chain's Hint and par take at most two seconds
  longer than usual, and so does Save the picture after 30. The compiler also checks that only those
  three use the page's shared workers, so none of them can be queued behind the shelf.
- In any window of at least 1280 by 720, the whole dish, the field, Undo, Start over and Hint are in
  view, however long a chain is. To make room, the list may show as little as one row, and scrolls.

Of the sound, only the notes and the switch are tested. The PNG's two smaller lines are seen to be
there, and their wording is tested apart from the picture.

## Known limits

- While a winning drop lands, free play can say that words have been used up.
- "NEED pushes N and E twice" means that only E is pushed twice.
- Save the picture is ignored while another dish's picture is being made.
- A GPU crash blanks the pictures. A lost connection leaves shelf pictures blank until they're
  scrolled to again.
- A save that's cut short opens as a new game, with no notice.
- A browser that's killed may lose the latest drops.
- A tab that still runs an older word list can replace a shorter win.
- See your best can be below the window's edge, and on a small phone Play again doesn't scroll back
  to the dish.

## Changing the code

    stet test              # most page tests need Chromium
    stet test --scripts    # also times the built page, by test/after_the_shelf.mjs
    stet prove
    stet release           # writes the site to site/dist

### What would cost people their saved games

A saved game is only its drops. So changing the word list, how dishes are poured or how letters are
pushed can turn people's wins back into unsolved dishes. The tests in rules/old_saves.tests pin old
saves, the word list, the first 200 dishes and about 2,000 drops. They fail at such a change, and
**shouldn't be updated to fit it**.

words.txt is the original list of 4,147 words, and must stay as it is. Dishes are poured from it
alone, so no word in added_words.txt is a target. More words there would change no dish, but could
cut short a chain that's saved from now on, unless today's list is allowed for as the original is.

### Where things are

All of these are in site/src.

- rules/ has the game and its proofs, with no page in it. Start with dish.stet. chain.stet has the
  rules of Word chain, and hints.stet chooses a solver. shapes.stet and rounding.stet are only for
  the proofs. shapes.stet says where a letter lies, as a disc with a radius of 62, and shares no
  arithmetic or constant with the code.
- art/ turns moves into marbled dye, paint and notes. Dye is kept as outlines that currents stretch.
- session.stet has the open dish and what a player can do to it. The game on show is one value, of
  the type in showing.stet. playback.stet moves its scene, and other_tabs.stet follows other tabs.
- soap.stet and given_word.stet have the word that's being chosen, aiming.stet has where it's held,
  and hinting.stet finds hints and par. saving.stet keeps progress, and speaker.stet plays the notes.
- views/ draws the page.
- player.tests has the page tests' helpers, and rules/samples.tests has dishes and games for any
  test. two_tabs.tests compares random play in two tabs, in both ways, with a plain model.

The tests read letters back from their pixels, by shapes that were taken from Liberation Serif, so
they may fail with another font.

The page uses Stet's look, icons and combobox. The combobox's list hangs off a field of the page's
own, so that Hint and Undo can send it back to its first word. It leaves out extra/undo, since a game
already keeps its moves to replay and save them, and widgets/shortcuts, since the keys only type and
aim. It leaves out widgets/toasts too, since each message has a fixed place beside the control that
it's about. The two ways are the look's segmented buttons and not widgets/tabs, since they have no
one panel, and an arrow key shouldn't reopen the dish.
