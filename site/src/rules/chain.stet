// The two ways to play a dish, and which words may come next in a word chain.
import json { Json }
import ./words

pub table Way | label: Str {
  free        | "Free play"
  chain       | "Word chain"
}

pub Way is Json

pub type Refusal = used | must_begin_with(u8)

// The letter that the next word must begin with, or none if any will do.
pub fn next_letter(earlier: [Text]) -> u8? {
  letter = try earlier.last()?.bytes.last()
  if words.all.any(word => word.bytes.first() == letter and not earlier.has(word)) {
    letter
  } else {
    none
  }
}

// Why this word can't follow those, or none if it can.
pub fn refusal(earlier: [Text], word: Str) -> Refusal? {
  if earlier.has(word) { return :used }

  // This saves a search of the list for nearly every word of a saved chain.
  if word.bytes.first() == earlier.last()?.bytes.last() { return none }
  :must_begin_with(try next_letter(earlier))
}

// Every word that can follow those, with the shortest first.
pub fn choices(earlier: [Text]) -> List<Text> {
  (letter, used) = (next_letter(earlier), Set.of(earlier))
  words.shortest_first.filter(word => {
    (letter is none or word.bytes.first() == letter) and not used.has(word)
  })
}
