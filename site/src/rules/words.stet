// The built-in list of words, which are the only soap there is.

pub type Letter = u8 where 'a' <= it <= 'z'

const original_source: [u8] = embed "words.txt"
const added_source: [u8] = embed "added_words.txt"

fn words_in(source: [u8]) -> List<Text> { source.words().list().map(word => word.utf8_lossy()) }

// Dishes are poured from these alone. A saved game is only its drops, so they must never change.
pub const original: List<Text> = words_in(original_source)

pub const added: List<Text> = words_in(added_source)

// Every word, in lower case and in alphabetical order.
pub const all: List<Text> = (original + added).sorted()

// A proof knows a large constant only by its value, and can't tell that one lies within another.
// So code that has to prove that a word is listed can't take it from `original` or
// `shortest_first`. It starts from `all`, and keeps the words that pass this, or sorts them itself.
pub fn is_original(listed: Str) -> Bool { not added.has(listed) }

pub const shortest_first: List<Text> = all.sorted_by(word => word.size)
pub const longest = all.map(word => word.size).max() else 0

// A word that can be dropped.
pub type Word { pub readonly text: Text }
  claim all.has(@text)

// Returns none unless the text is spelled exactly as it is in the list.
pub fn find(text: Str) -> Word? {
  claim (result is not none) == all.has(text)
  claim if result is some(word) { word.text == text }

  if all.has(text) { Word { text } } else { none }
}

pub fn appearances(text: Str, letter: u8) -> Int { text.bytes.count(other => other == letter) }

// Whether dropping the word would leave every letter of the target where it is.
pub fn spares(word: Str, target: Str) -> Bool {
  claim result == every letter in target.bytes { appearances(word, letter) == 0 }

  target.bytes.all(letter => appearances(word, letter) == 0)
}

// Dishes are poured by this, so it leaves out the added words. Its callers search `all` and not
// `original`, so that what they find is proved to be a word that can be dropped.
fn clears(word: Str, letter: Letter, target: Str) -> Bool {
  appearances(word, letter) > 0 and spares(word, target) and is_original(word)
}

// Whether some original word pushes this letter and spares the target.
pub fn can_be_cleared(letter: Letter, target: Str) -> Bool {
  claim result == any word in all {
    appearances(word, letter) > 0 and spares(word, target) and not added.has(word)
  }

  all.any(word => clears(word, letter, target))
}

// The first original word that pushes this letter and spares the target.
pub fn clearing(letter: Letter, target: Str) -> Word? {
  claim (result is not none) == can_be_cleared(letter, target)
  claim if result is some(word) {
    word.text.bytes.has(letter) and every other in target.bytes { not word.text.bytes.has(other) }
  }

  Word { text: try all.first_where(word => clears(word, letter, target)) }
}
