// The word that's being chosen, and what the list of words is being searched for.
import ./rules/words

pub var typed = ""
pub live spelling = tidied(@typed)
pub live word = words.find(@spelling)

// Picking from the list doesn't change the search, so a player can try one word after another.
pub var prefix = ""
pub var wanted_letters: List<u8> = []

fn tidied(text: Str) -> Text { text.trim().lower_ascii() }

pub fn type_in(text: Str) {
  @typed = text
  @prefix = tidied(text)
  @wanted_letters = []
}

pub fn pick(text: Str) { @typed = text }

pub fn clear() { type_in("") }

pub fn toggle_wanted(letter: u8) {
  @typed = ""
  @prefix = ""
  if @wanted_letters.has(letter) {
    @wanted_letters.retain(other => other != letter)
  } else {
    @wanted_letters.push(letter)
  }
}
