test "the list is in order, with no word twice, and has only small letters" {
  expect all.size > 3000
  for i in 1..all.size { expect all[i - 1] < all[i] }
  for word in all {
    expect word.size >= 2 and word.bytes.all(byte => byte is 'a'..='z')
  }
}

test "the list is the original one and just these forty, with no rule for endings" {
  forty = """
    asked bigger birds books bugs colors computer dishes doing drops easier eating email friends
    hands hints keys kids looking makes older played playing really rings running runs says stars
    things trees uses using words xenon xylem years yesterday yours zones
    """
  expect all.filter(text => not original.has(text)).join(" ") == forty.replace("\n", " ")
  expect all.size == 4187
  for text in ["computers", "wording"] { expect find(text) is none }
}

test "the original list is the same, whichever way it's read" {
  expect all.filter(word => is_original(word)) == original
}

test "only a whole word from the list is found" {
  expect find("milk")?.text == "milk"
  for text in ["", "mil", "milkk", "xyzzy", "milk soap"] { expect find(text) is none }
}

test "every appearance of a letter counts" {
  expect appearances("banana", 'a') == 3
  expect appearances("banana", 'b') == 1
  expect appearances("banana", 'z') == 0
}

test "a word spares a target that it shares no letter with" {
  expect spares("soap", "milk")
  expect not spares("soak", "milk")
}

test "a letter can't be cleared if all its words touch the target" {
  expect can_be_cleared('q', "moon")
  expect not can_be_cleared('q', "sun")
  expect not can_be_cleared('o', "moon")
}
