import ./hints
import ./samples { all_but_xylophone, at, chain_of, drop_of, word }

// A win that begins with this many drops that push nothing.
fn win(number: DishNumber, wasted: Int = 0) -> Game {
  dish = recipes.pour(number)
  idle =
    words.all.first_where(text => not text.bytes.any(it => dish.has(it))) else panic("no idle word")
  solution = hints.solve(dish, :free) else panic("the dish wasn't solved")
  game.replay(dish, List.filled(wasted, Drop { word: word(idle), at: at(0, 0) }) + solution)
}

fn begun(number: DishNumber) -> Game {
  game.replay(recipes.pour(number), [Drop { word: word("gnu"), at: at(5, -7) }])
}

test "the shortest win is kept" {
  var progress = Progress {}
  for (wasted, kept) in [(2, 2), (3, 2), (0, 0), (1, 0)] {
    progress.record(1, win(1, wasted))
    expect progress.best_game(1, :free) == win(1, kept)
  }
}

test "an unfinished attempt is opened before the best win, until it's given up" {
  var progress = Progress {}
  progress.record(1, win(1))
  progress.record(1, begun(1))
  expect json.decode<Progress>(json.encode(progress)).game_to_open(1, :free) == begun(1)
  progress.record(1, Game(recipes.pour(1)))
  expect progress.game_to_open(1, :free) == win(1)
  expect progress.game_to_open(2, :free).moves.is_empty()
}

test "giving up a game and bringing it back leaves everything as it was" {
  var progress = Progress {}
  progress.record(1, win(1))
  played = each(begun(1), win(1, wasted: 1))
  progress.record(1, played)
  before = copy progress
  progress.give_up(1, played)
  expect progress.game_to_open(1, :free) == win(1)
  progress.bring_back(1, played)
  expect progress == before
}

test "saved drops that don't win aren't a win, and don't keep a real one out" {
  var progress = Progress {}
  progress.best[1] = [SavedDrop { word: "gnu", x: 0, y: 0 }, SavedDrop { word: "zzz", x: 0, y: 0 }]
  expect progress.best_game(1, :free) is none and progress.next_unsolved(12, :free) == 1
  progress.record(1, win(1))
  expect progress.best_game(1, :free) == win(1)
}

test "the next dish goes round the message before it goes on" {
  var progress = Progress {}
  for number in [1, 2, 4, 5, 6, 7, 8, 9, 10, 11, 12] {
    progress.record(DishNumber(number), win(DishNumber(number)))
  }

  expect progress.next_unsolved(12, :free) == 3
  progress.record(3, win(3))
  expect progress.next_unsolved(3, :free) == 13 and progress.extra_dishes() == [13]
  progress.record(13, win(13))
  progress.record(14, begun(14))
  expect progress.next_unsolved(13, :free) == 14 and progress.extra_dishes() == [13, 14, 15]
}

fn saved_drops(texts: [Text]) -> List<SavedDrop> { texts.map(text => saved(drop_of(text))) }

test "a chain reads back as a chain, won or not" {
  var progress = Progress {}
  for played in [
    chain_of(["grunt", "tour", "reef"]),
    chain_of(all_but_xylophone + ["xylophone", "equinox", "zip"]),
  ] {
    progress.record(1, played)
    expect json.decode<Progress>(json.encode(progress)).game_to_open(1, :chain) == played
  }

  expect progress.next_unsolved(12, :chain) == 2
}

test "a saved chain is read only as far as it keeps the rules, so a broken one isn't a win" {
  var progress = Progress {}
  progress.best[1] = saved_drops(["gnu", "duo", "bee"])
  expect progress.best_game(1, :free) is not none and progress.best_game(1, :chain) is none
  expect progress.next_unsolved(12, :chain) == 1
  progress.unfinished[1] = saved_drops(["grunt", "duo", "reef"])
  expect progress.game_to_open(1, :chain) == chain_of(["grunt"])
  progress.unfinished[1] = saved_drops(["dad", "dad", "dab"])
  expect progress.game_to_open(1, :chain) == chain_of(["dad"])

  // Nor does it keep out a real win that's longer.
  longer = chain_of(["zigzag", "grunt", "tour", "reef"])
  progress.record(1, longer)
  expect progress.best_game(1, :chain) == longer
}

test "the original list excuses only a break that could have been played with it" {
  chains: List<List<Text>> = [
    ["fix", "zip"],
    ["fix", "xylophone", "equinox", "fix"],
    ["fix", "xylophone", "equinox", "zones"],
    ["asked", "deaf", "fix", "xylophone", "equinox", "zip"],
    ["fix", "xylem", "mix", "xylophone", "equinox", "zip"],
  ]

  var progress = Progress {}
  for texts in chains {
    progress.unfinished[1] = saved_drops(texts)
    expect progress.game_to_open(1, :chain).words() == texts[..texts.size - 1]
  }
}
