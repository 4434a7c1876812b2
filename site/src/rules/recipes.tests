import ./samples { at, word }

test "the first dishes spell the message" {
  expect List.filled_by(12, i => pour(i + 1).target).join(" ")
    == "one drop will send every little color swirling across this sleeping moon"
}

test "every dish has strays to clear and letters to gather" {
  for number in 1..=200 {
    dish = pour(number)
    strays = dish.floaters.filter(it => dish.is_stray(it.letter))
    expect 2 <= strays.size <= 8 and dish.floaters.size == strays.size + dish.target.size
    expect strays.count(it => dish.ring.holds(it.at)) >= 2
    expect dish.target.bytes.all(letter => dish.held(letter) == 0)
  }
}

test "SLEEPING pushes each letter of dish 11's target, and no stray" {
  start = pour(11)
  var dish = copy start
  trails = dish.drop(word("sleeping"), at(0, 0))
  for i, floater in start.floaters {
    pushes = match floater.letter {
      'e' => 2
      's' | 'l' | 'p' | 'i' | 'n' | 'g' => 1
      else => 0
    }

    expect trails[i].stops.size == pushes and (dish.floaters[i] == floater) == (pushes == 0)
  }

  expect dish.floaters.first_where(it => it.letter == 's')?.at == at(-8, -849)
  expect dish.floaters.first_where(it => it.letter == 'p')?.at == at(-663, -30)
}

test "any number has a dish" (number: DishNumber) { expect pour(number).target.size >= 3 }

// The claim is that one drop moves a stray. This is that such drops can get it out of the ring.
test "each stray can be driven out of the ring, with the target's letters left alone" {
  for number in 1..=200 {
    start = pour(number)
    for i, stray in start.floaters {
      if start.target.bytes.has(stray.letter) { continue }
      text = words.all.last_where(
        text => text.bytes.has(stray.letter)
          and not text.bytes.any(it => start.target.bytes.has(it))
      ) else panic("no word spares the target")

      var dish = copy start
      for _ in 0..4 {
        if dish.ring.holds(dish.floaters[i].at) { _ = dish.drop(word(text), dish.ring.center) }
      }

      expect not dish.ring.holds(dish.floaters[i].at)
      expect dish.floaters.filter(it => start.target.bytes.has(it.letter))
        == start.floaters.filter(it => start.target.bytes.has(it.letter))
    }
  }
}
