# Soap Words in Milk

A puzzle in a web page. Colored letters float on milk. You drop a word on it like soap, and only the
letters in that word flee, trailing dye. Herd the target's letters into the ring and the strays out
of it, and the dish leaves a marbled picture of how you did it. The first twelve dishes spell a
message, and more follow without end.

It's written in Stet, whose pages are experimental. It has been tried only in Chromium.

    stet run --watch       # serves it at http://127.0.0.1:8080 (needs Node 22.15 or later)
    stet test              # most page tests need Chromium
    stet test --scripts    # also times the built page
    stet prove
    stet release           # writes the site to site/dist

## How to play

1. Type a word, or pick one under the field. Press letters in the panel to find words that push them.
2. Aim with the mouse, a finger or the arrow keys (Shift for small steps). Arrows show each push.
3. Click, lift your finger or press Enter to drop it. Letting go off the milk drops nothing.

Hint puts a word in the field and a cross on the milk, and Undo puts back the word that it took.
Enter keeps that word and its cross, whatever was picked before. Letting go on the milk near the
cross drops right on it. Off the milk there are no arrows, however near the cross is, and letting go
keeps the word and the cross.

Undo and Hint are free. Par is the number of drops that following every hint would take, and it can
be beaten. A solved dish can be watched again, or saved as a PNG. Progress is kept in the browser,
and a browser that's killed may lose the latest drops.

A win doesn't scroll the page. Next dish takes the focus, so Enter goes on, and both it and Watch
again bring the whole dish into view. The shelf paints the pictures that are in view, and Hint, par
and Save the picture don't wait for them.

In any window of at least 1280 by 720, the whole dish, the field, Undo, Start over and Hint are in
view, in both ways and however long a chain is. To make room, the list may show as little as one
row of words, and scrolls.

After Start over or Play again, Undo brings back the whole game, and the panel says so. The offer
ends at the next drop on that dish, in any tab, or when you open a dish, see your best or reload.

While you try to beat a win, See your best shows it, and Back to your attempt opens the attempt as
it's saved just then. Looking changes nothing, and another tab's drops don't interrupt it.

## Word chain

Every dish can be played in two ways. In free play, where a newcomer starts, any listed word will do
at any time. Word chain has the same dishes, pushes and ring, but each word limits the next.

- The first word is any listed word. Each later one must begin with the last letter of the one before.
- No word is used twice in a game. Undo frees the word that it takes back.
- When no unused word begins with that letter, any unused word may come next.
- A word that pushes nothing still counts, and carries the chain on.

The panel shows the chain so far and the letter to come, and offers only words that may be dropped.
A word that breaks the chain has no arrows and can't be dropped, and the panel says why. A chain has
its own hints and its own par. A hint may be a long word, or push nothing to reach a better letter.

You can switch at any time, which opens the same dish in the other way. A reload keeps the way last
chosen, and another tab's switch doesn't switch this one.

Each way keeps its own attempts and best wins, and saves from before Word chain belong to free play.
A win counts only for the way that it was played in. Start over and its Undo, See your best,
following another tab, the shelf, Next dish and the whole message all go by the way that's on. The
saved picture of a chain says "Word chain". A saved chain is read only as far as it keeps the rules.

## The word list

It has 4,187 words. Each spelling is its own word, so a chain may have both STAR and STARS, and
there's no rule for endings: COMPUTER is listed, and COMPUTERS isn't.

Forty of them, such as WORDS, RUNNING and XENON, were added after people had saved games. They're
dropped, offered and hinted like any other, so some pars have moved. No saved game is lost by it:

- Dishes are still poured from the original 4,147. So each is as it was, and no added word is a
  target.
- A chain could once go on with any letter after FIX, XYLOPHONE and EQUINOX, since X had run out. Up
  to its first added word, a saved chain may keep the rules by the original list. So it's still read
  whole, and a win is still a win. A save has no date, so that goes for an altered one too.
- Every new drop goes by the whole list, even in such a chain. So if Undo takes back a word that
  followed a letter that had run out, and the letter has new words, it can't be dropped there again.

## The rules it keeps

These are **proved**, in site/src/rules. The proofs cover the rules, and not the page around them.
So it's only tested that each click, key and button uses the right rule, and that the letters, arrows
and words on the screen are the ones that the rules gave.

Drops, in a dish whose radius is 1000 units:

- Only a word from the built-in list can be dropped, and only on the milk. Every dish's target is
  in that list.
- A letter that isn't in the dropped word doesn't move. One that is gets exactly one push for each
  time it appears, and no push leaves it nearer to the soap.
- With room to land, a pushed letter goes straight away from the soap, by about 70 to 400 units, and
  further the nearer the soap is. The exact distances are only tested.
- If the rim, the ring's line or another letter is where it would land, it tries other places, and
  takes a clear one that's farther from the soap. It stays put only if it finds none. That it ends
  close to where it was going is only tested.
- No part of a letter comes to rest outside the dish, on another letter or across the ring's line,
  and there's milk to drop soap on all round every letter.
- The ring wins exactly when it holds the target's letters, counting repeats, and nothing else. Each
  of those is then wholly inside the ring, and each stray is wholly outside.
- A drop does just what was forecast for it, to the dish as the last drop left it. A solved dish
  takes no more drops. Undoing a drop takes back the last one and nothing else.
- A hint's cross pulls a pointer to it just when that's on the milk and less than 80 units away. One
  that's off the milk stays off it.

Words:

- Until a dish is solved, free play takes any listed word, and a chain takes just those that keep
  its rules. A word that's refused has no forecast.
- Every chain keeps those rules, whether it's played, undone or read from a save. The one exception
  is a saved word that follows a letter that had run out in the original list (see The word list).
- Until a chain is won or has used the whole list, there's a word that it can drop.
- The word finder offers only words that can be dropped just then, and while there's one, it has
  some words to try. That a search finds the words it should is only tested. So is the word that
  Undo or Hint puts in the field.

Saved games. These proofs are about the record of progress that the page holds. It's only tested
that the browser stores that record and gives it back, that tabs share it, and that the page files
each game under the right dish and way.

- A win is kept, unless that dish has a shorter one, which it never replaces. An unfinished game
  changes no best win. Saving one dish changes no other dish's win or attempt.
- A saved win or attempt reads back as the very same game. Saved drops count as a win only if
  playing them again, by the rules above, solves that dish.
- Start over and Play again remove the saved attempt only if it's the game that's being cleared.
  Undo then saves that attempt again, unless another has been saved there since. None of them
  changes a saved win or any other attempt.
- Next dish goes to a dish that has no win, and past the message only once all twelve of its dishes
  are won. The whole message is given when all twelve are won, and not before.

The compiler also checks a claim in app.stet: only a chain's hint, par and Save the picture use the
page's shared workers, so none of them can be queued behind the shelf.

These are **checked each time a dish is poured**, and it's proved that no dish gets past the check:

- The target's letters are all afloat with none to spare, and each stray is in some listed word that
  has none of them. It's proved that no drop changes that.
- For each stray there's a drop that really moves it, and leaves all the target's letters where they
  are. That's promised only for the first drop. Later a player can crowd a stray, and a chain may
  have used such a word, or find it hard to reach: no listed word ends in J, Q or V.

It isn't proved that a dish can be won, or that pouring one always finishes. The proofs about dishes
and saved games assume that it finishes.

These are **only tested**:

- Pouring a dish comes to an end. In the first 200, each stray can be driven right out of the ring
  by a word that spares the target.
- The hints solve the first 100 dishes, and dishes that careless drops have left in a heap. They do so
  as chains too, and take at most 15 drops for each of the message's twelve. A chain's hint can always
  be dropped, and there's one until the whole list is used.
- Nothing that's done in one way changes the other's wins or attempts. Each has its own place in
  storage, and random play in two tabs that switch ways is compared with a model of each.
- A letter that's hemmed in can be freed. After careless play, soap behind it at the rim always did
  that. In the tightest layout that a search could find it doesn't, but soap elsewhere does.
- An old save's 20 wins are still wins, in the rules and in the page. The whole word list, the first
  200 dishes and about 2,000 drops are pinned too. Chains that were saved before the forty words
  were added are read whole, even one of the whole original list.
- The same drops leave the same picture, dye is shed along a letter's way, and Undo puts it back.
- A tab plays the attempt that's saved for its dish, so it follows another tab's drops there, unless
  it's looking at the best win. A look changes no saved win or attempt.
- Undo after Start over or Play again puts back the game and its dye, for just as long as it's on
  offer. Random play in two tabs is compared with a model of what each shows and what's saved.
- After a scroll past 30 or 100 wins, a chain's Hint and par take at most two seconds longer than
  usual, and so does Save the picture after 30. The pictures that are then stopped at are painted.
  test/after_the_shelf.mjs times that in the built page.
- A win leaves the milk where it is, in windows of many sizes. Enter keeps the word that Hint or
  Undo gave, after random runs of picking, typing and dropping.
- All that the page shows and does: the drawing, the word finder, the score, the shelf, saving, and
  the mouse, touch and keys, and what fits the window. The letters on the beads and tiles are read
  back from their pixels, by shapes that were taken from Liberation Serif, so those tests may fail
  with another font.
- The saved PNG has the finished dye and the target as its title. Its two smaller lines are seen to
  be there, and a chain's last line to be longer. Their wording is tested apart from the picture.
- Of the sound, only the notes and the switch.

## What the brief left open

- Every floating letter in the word is pushed, however far off, but a near one goes further.
- Letters never shove each other. One whose landing place is taken settles beside it, and one that's
  hemmed in, as it can be against the rim, stays where it is. Soap can always be dropped behind it,
  though in a tight enough crowd it has to be dropped elsewhere to free it.
- In free play a word can be used again. One that pushes nothing still counts as a drop.
- A stray is never one of the target's letters, since no word could push it and spare the target.
- The list has common words, with few plurals or other endings.
- A target with three or four like letters can take dozens of hints. Past 100, it would have no par.
- The oldest dye sinks, to keep the page quick. In a crowded dish the first pools can start to go
  after six drops, and the first trails after about eighteen. The shelf may keep a little more.
- Each dish keeps one win: the shortest, or the later of two that tie.
- The offer to undo Start over also ends if another tab saves an attempt there by its own Undo, since
  this tab then follows that attempt.
- An attempt that another tab has won or given up stays on show here, but is no longer saved. So See
  your best has no way back to it.
- Neither See your best nor any word is offered while a winning drop's letters are still moving.
- A dish that has both a win and an attempt opens at the attempt. Its letters are in place at once,
  and its dye takes some seconds to catch up.
- The way last chosen is the last in any tab, so a reload can bring in another tab's choice, as it
  can its dish. Pressing the way that's already on doesn't reopen the dish.
- While the field holds a word that breaks the chain, no others are offered, so Enter can't swap it.
- When no word that fits the chain helps one of the letters, the words to try include some that push
  little and end in different letters.
- A chain's hint takes a moment, and is thrown away if the player has typed or moved on by then.
- Pressing a letter in the panel begins a new search, so it empties the field, even of a hinted word.
- A shelf picture that's scrolled away before it's painted is begun again when it's back in view.
- In both ways, anything that's saved after a winning drop isn't read, and doesn't spoil the win.

A saved game is only its drops. So changing the word list, how dishes are poured or how letters are
pushed can turn people's wins back into unsolved dishes. The tests in rules/old_saves.tests fail at
such a change, and so shouldn't be updated to fit it. words.txt is the original list, and must stay
as it is. The forty are in added_words.txt. More words there would change no dish, but could cut
short a chain that's saved from now on, unless today's list is allowed for as the original is.

## The code

In site/src:

- rules/ has the game, with no page in it. Start with dish.stet. chain.stet has the rules of Word
  chain. shapes.stet and rounding.stet are only for the proofs. shapes.stet says where a letter lies,
  as a disc with a radius of 62, and shares no arithmetic or constant with the code.
- art/ turns moves into marbled dye, paint and notes. Dye is kept as outlines that currents stretch.
- session.stet, soap.stet, aiming.stet, saving.stet and speaker.stet hold the page's state.
  two_tabs.tests has a plain model of it.
- views/ draws it.

The page uses Stet's look, icons and combobox. The combobox's list hangs off a field of the page's
own, so that Hint and Undo can send it back to its first word. It leaves out extra/undo, since a game
already keeps its moves to replay and save them, and widgets/shortcuts, since the keys only type and
aim. It leaves out widgets/toasts too, since each message has a fixed place beside the control that
it's about. The two ways are the look's segmented buttons and not widgets/tabs, since they have no
one panel, and an arrow key shouldn't reopen the dish.
