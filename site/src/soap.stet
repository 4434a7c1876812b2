// The word that's being chosen, and what the list of words is being searched for.
import ./given_word
import ./rules/game { Drop }
import ./rules/geometry { Point }
import ./rules/words

pub var typed = ""
pub live spelling = tidied(@typed)
pub live word = words.find(@spelling)

// Picking from the list doesn't change the search, so a player can try one word after another.
pub var prefix = ""
pub var wanted_letters: List<u8> = []

// The place that a hint gave for this word. It's forgotten as soon as the word changes.
pub var hinted_place: Point? = none

fn tidied(text: Str) -> Text { text.trim().lower_ascii() }

pub fn type_in(text: Str) {
  @typed = text
  @prefix = tidied(text)
  @wanted_letters = []
  @hinted_place = none
  given_word.forget()
}

pub fn pick(text: Str) {
  if text != @spelling { @hinted_place = none }
  @typed = text
}

// Puts a word from Hint or Undo in the field.
pub fn give(text: Str) {
  clear()
  @typed = text
  given_word.remember(text)
}

pub fn take_hint(hint: Drop) {
  give(hint.word.text)
  @hinted_place = hint.at
}

pub fn clear() { type_in("") }

pub fn toggle_wanted(letter: u8) {
  pick("")
  @prefix = ""
  if @wanted_letters.has(letter) {
    @wanted_letters.retain(other => other != letter)
  } else {
    @wanted_letters.push(letter)
  }
}
