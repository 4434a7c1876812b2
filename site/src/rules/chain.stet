// The two ways to play a dish, and which words may come next in a word chain.
import json { Json }
import ./words

pub table Way | label: Str {
  free        | "Free play"
  chain       | "Word chain"
}

pub Way is Json

pub type Refusal = used | must_begin_with(u8)

// The chain's rules. A word is new, and links to the one before unless no unused word does.
pub spec fn may_follow(earlier: [Text], word: Str) -> Bool {
  not earlier.has(word)
    and if earlier.last() is some(last) {
      links(last, word) or every other in words.all { earlier.has(other) or not links(last, other) }
    }
}

// The same exception, as it was before any words were added: the chain has none of those, and the
// original list has no unused word that links. A letter that ran out may have new words now, but
// that shouldn't cost anyone a saved game.
pub spec fn follows_a_spent_letter(earlier: [Text], word: Str) -> Bool {
  not earlier.has(word)
    and (every new in words.added { new != word and not earlier.has(new) })
    and earlier.last() is some(last)
    and every other in words.original { earlier.has(other) or not links(last, other) }
}

// The code for the spec above, which shares nothing with it.
pub fn check_follows_a_spent_letter(earlier: [Text], word: Str) -> Bool {
  claim result == follows_a_spent_letter(earlier, word)

  if earlier.has(word) or words.added.any(new => new == word or earlier.has(new)) { return false }
  last = earlier.last() else return false
  letter = last.bytes.last() else return true
  words.original.all(other => other.bytes.first() != letter or earlier.has(other))
}

spec fn links(before: Str, after: Str) -> Bool {
  before.size > 0 and after.size > 0 and after[0] == before[before.size - 1]
}

// The letter that the next word must begin with, or none if any will do.
pub fn next_letter(earlier: [Text]) -> u8? {
  claim every word in words.all {
    may_follow(earlier, word)
      == (not earlier.has(word) and (result is none or word.bytes.first() == result))
  }

  // It never asks for a letter that has run out.
  claim result is none or any word in words.all { may_follow(earlier, word) }

  letter = try earlier.last()?.bytes.last()
  if words.all.any(word => word.bytes.first() == letter and not earlier.has(word)) {
    letter
  } else {
    none
  }
}

// Why this word can't follow those, or none if it can.
pub fn refusal(earlier: [Text], word: Str) -> Refusal? {
  claim (result is none) == may_follow(earlier, word)
  claim (result == Refusal.used) == earlier.has(word)
  claim if result is some(:must_begin_with(letter)) { next_letter(earlier) == letter }

  if earlier.has(word) { return :used }

  // This saves a search of the list for nearly every word of a saved chain.
  if word.bytes.first() == earlier.last()?.bytes.last() { return none }
  :must_begin_with(try next_letter(earlier))
}

// Every word that can follow those, with the shortest first.
pub fn choices(earlier: [Text]) -> List<Text> {
  claim every word in result { words.all.has(word) and may_follow(earlier, word) }
  claim every word in words.all { result.has(word) or not may_follow(earlier, word) }

  // Nobody is left without a word until they've used the whole list.
  claim result.is_empty() == every word in words.all { earlier.has(word) }

  (letter, used) = (next_letter(earlier), Set.of(earlier))
  fitting = words.all.filter(word => {
    (letter is none or word.bytes.first() == letter) and not used.has(word)
  })

  fitting.sorted_by(word => word.size)
}
