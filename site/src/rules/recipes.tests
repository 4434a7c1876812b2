test "the first dishes spell the message" {
  expect List.filled_by(12, i => pour(i + 1).target).join(" ")
    == "one drop will send every little color swirling across this sleeping moon"
}

test "every dish has strays to clear and letters to gather" {
  for number in 1..=200 {
    dish = pour(number)
    strays = dish.floaters.filter(it => dish.is_stray(it.letter))
    expect 2 <= strays.size <= 8 and dish.floaters.size == strays.size + dish.target.size
    expect strays.count(it => dish.ring.holds(it.at)) >= 2
    expect dish.target.bytes.all(letter => dish.held(letter) == 0)
  }
}

test "any number has a dish" (number: DishNumber) { expect pour(number).target.size >= 3 }
