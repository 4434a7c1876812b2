import random
import ./samples { all_but_xylophone }

test "any word comes first, and the next begins with its last letter" {
  expect next_letter([]) is none and choices([]) == words.shortest_first
  expect next_letter(["grunt"]) == 't' and next_letter(["grunt", "tour"]) == 'r'
  expect refusal(["grunt"], "tour") is none
  expect refusal(["grunt"], "duo") == Refusal.must_begin_with('t')
  expect choices(["grunt"]).size == 282 and choices(["grunt"]).all(word => word.starts_with("t"))
}

test "a used word is refused as used, whatever it begins with" {
  expect refusal(["dad"], "dad") == Refusal.used and refusal(["dad"], "dab") is none
  expect refusal(["grunt", "tour"], "grunt") == Refusal.used
}

test "any unused word may follow a letter that has run out, and the chain goes on from it" {
  expect choices(all_but_xylophone) == ["xylophone"]
  var earlier = all_but_xylophone + ["xylophone", "equinox"]
  expect next_letter(earlier) is none and choices(earlier).size == words.all.size - 8
  expect refusal(earlier, "xylophone") == Refusal.used and refusal(earlier, "zip") is none
  earlier.push("zip")
  expect refusal(earlier, "bee") == Refusal.must_begin_with('p') and refusal(earlier, "pat") is none
}

test "a chain that's made at random goes on until it has used the whole list" {
  set_time_limit(120s)
  var rng = random.new(1), earlier = List<Text>()
  while rng.choice(choices(earlier)) is some(word) {
    expect refusal(earlier, word) is none
    if earlier.size % 500 == 0 {
      expect choices(earlier) == words.shortest_first.filter(it => refusal(earlier, it) is none)
    }

    earlier.push(word)
  }

  expect earlier.sorted() == words.all
}
