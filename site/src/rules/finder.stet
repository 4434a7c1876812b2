// Finds words to offer, so that nobody has to guess what's in the list. They all come from
// the game's `choices`, which have the shortest first.
import ./dish { Dish }
import ./tally
import ./words

pub const most_offered = 18

// The shortest words that begin with as much of this text as any word does.
pub fn starting_with(text: Str, choices: [Text]) -> List<Text> {
  claim every word in result { choices.has(word) }

  for size in reverse 1..=min(text.size, words.longest) {
    var found = choices.filter(word => word.starts_with(text.bytes[..size]))
    found.truncate(most_offered)
    if not found.is_empty() { return found }
  }

  []
}

// Words that push all of these letters. Those that push the fewest others come first.
pub fn pushing(letters: [u8], dish: Dish, choices: [Text]) -> List<Text> {
  claim every word in result { choices.has(word) }

  fitting = choices.filter(word => letters.all(letter => word.bytes.has(letter)))
  varied(fitting, dish)
}

// A few words for each letter that has to move. Those for a stray all spare the target.
pub fn to_try(dish: Dish, choices: [Text]) -> List<Text> {
  claim every word in result { choices.has(word) }
  claim result.is_empty() == choices.is_empty()

  var waiting = Set<u8>()
  for mark in tally.stray_marks(dish) + tally.target_marks(dish) {
    if not mark.is_done { waiting.add(mark.letter) }
  }

  var lists = List<List<Text>>()
  for letter in waiting {
    fitting = choices.filter(word => {
      word.bytes.has(letter) and (not dish.is_stray(letter) or words.spares(word, dish.target))
    })

    lists.push(varied(fitting, dish))
  }

  // In a chain, a letter may have to wait for a word that leads to a better first letter.
  if lists.is_empty() or lists.any(list => list.is_empty()) {
    lists.push(leading_on(choices, dish))
  }

  dealt_in_turn(lists)
}

// For each last letter, the word that pushes the fewest letters.
fn leading_on(choices: [Text], dish: Dish) -> List<Text> {
  claim every word in result { choices.has(word) }
  claim result.is_empty() == choices.is_empty()

  var by_ending = Map<u8?, Text>()
  for done, word in choices.sorted_by(word => tally.pushed_letters(word, dish).size) {
    invariant (done == 0) == (by_ending.size == 0)
      and every _, kept in by_ending { choices.has(kept) }

    if not by_ending.has(word.bytes.last()) { by_ending[word.bytes.last()] = word }
  }

  by_ending.values()
}

// Takes each list's first word, then each one's second, and so on.
fn dealt_in_turn(lists: [List<Text>]) -> List<Text> {
  claim every word in result {
    any list in lists { list.has(word) }
  }

  claim result.is_empty() == every list in lists { list.is_empty() }

  var dealt = List<Text>()
  for round in 0..most_offered {
    for list in lists {
      word = list.get(round) else continue
      if dealt.size < most_offered and not dealt.has(word) { dealt.push(word) }
    }
  }

  dealt
}

// Keeps one word for each different effect on the dish, with the tidiest effects first. Each is a
// word of three letters or more where there is one, since the two-letter words soon get dull.
fn varied(candidates: [Text], dish: Dish) -> List<Text> {
  claim every word in result { candidates.has(word) }

  var by_effect = Map<List<u8>, Text>()
  for word in candidates {
    invariant every _, kept in by_effect { candidates.has(kept) }

    edit kept = by_effect.get_or_insert(word.bytes.filter(it => dish.has(it)).sorted(), word)
    if kept.size < 3 { kept = word }
  }

  var found = by_effect.values().sorted_by(word => tally.pushed_letters(word, dish).size)
  found.truncate(most_offered)
  found
}
