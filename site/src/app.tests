// The first dish's target is ONE. Its O is at (445, 460), its N at (591, -285) and its E at
// (-656, 236). The strays are U at (-109, 93) and G at (-74, -235), in a ring of radius 312.
import test_tabs { BrowserTab, css, wait }
import ./player {
  click_milk, drop, dye_samples, first_win, floats_at, letter_at, open_dish, open_game,
  open_large_game, play, score, shows_first_cross, surface_color,
}
import ./rules/geometry
import ./rules/recipes

with test_tabs

// A letter's thin strokes need more pixels than the other tests have.
fn open_sharp_game() -> BrowserTab {
  tab = open_game()
  tab.resize(1000, 640, pixel_ratio: 2.0)
  wait(200ms)
  tab
}

test "the first dish is drawn with its ring and its letters" {
  set_time_limit(120s)
  tab = open_game()
  for (x, y) in [(445, 460), (591, -285), (-656, 236)] {
    expect floats_at(tab, x, y) == "a target letter"
  }

  expect floats_at(tab, -109, 93) == "a stray" and floats_at(tab, -74, -235) == "a stray"
  expect surface_color(tab, 312, 0).a == 255 and surface_color(tab, 270, 0).a == 0
}

test "each bead and tile shows its own letter, wherever it's pushed" {
  set_time_limit(120s)
  tab = open_sharp_game()
  places = [(445, 460), (591, -285), (-656, 236), (-109, 93), (-74, -235)]
  expect places.map(((x, y)) => letter_at(tab, x, y)) == ["O", "N", "E", "U", "G"]
  drop(tab, "up", -109, -407)
  expect letter_at(tab, -109, 93) == "" and letter_at(tab, -109, 358) == "U"
}

test "the letters of a solved dish spell its word along the rim" {
  set_time_limit(120s)
  tab = open_sharp_game()
  play(tab, first_win)
  expect [(-134, 860), (0, 870), (134, 860)].map(((x, y)) => letter_at(tab, x, y))
    == ["O", "N", "E"]
}

test "a crowded dish shows the letters that the rules have, repeats and all" {
  set_time_limit(120s)
  tab = open_sharp_game()
  open_dish(tab, 11)
  wait(300ms)
  floaters = recipes.pour(11).floaters
  expect floaters.map(it => letter_at(tab, it.at.x, it.at.y))
    == floaters.map(it => "{Char(it.letter)}".upper_ascii())
}

// The first dish's ring is in the middle, where a ring that ignored its center would be too.
test "a ring that's off center is drawn where the rules have it" {
  set_time_limit(120s)
  tab = open_game()
  open_dish(tab, 11)
  wait(300ms)
  ring = recipes.pour(11).ring
  expect geometry.distance(ring.center, geometry.middle) > 50.0
  for (dx, dy) in [(1, 0), (0, 1), (-1, 0), (0, -1)] {
    wire = surface_color(tab, ring.center.x + dx * ring.radius, ring.center.y + dy * ring.radius)
    expect wire.a == 255 and wire.r > wire.g > wire.b
  }
}

test "a word drives away just its own letters, which trail dye" {
  set_time_limit(120s)
  tab = open_game()
  before = dye_samples(tab)

  // The U is 500 from the soap, so it goes 235, and then 30 more to clear the ring's line.
  drop(tab, "up", -109, -407)
  expect floats_at(tab, -109, 93) == "nothing" and floats_at(tab, -109, 358) == "a stray"
  expect floats_at(tab, -74, -235) == "a stray"
  expect dye_samples(tab) != before
}

test "letters are ticked off as they get where they belong, until the dish is won" {
  set_time_limit(120s)
  tab = open_game()
  expect tab.texts(css(".token")) == ["O", "N", "E", "G", "U"] and tab.count(css(".done")) == 0
  drop(tab, "gnu", 700, -300)
  expect tab.texts(css(".done")) == ["N", "G"]
    and tab.texts(css("#left")) == ["Bring in O and E. Clear out U."]
  drop(tab, "duo", 500, 500)
  expect tab.texts(css(".done")) == ["O", "N", "G", "U"] and not tab.is_visible("Gathered")
  drop(tab, "bee", -900, 300)
  expect tab.is_visible("Gathered") and tab.texts(css("#recipe li")) == ["gnu", "duo", "bee"]

  // The word is spelled along the rim, and the ring has gone.
  for (x, y) in [(-134, 860), (0, 870), (134, 860)] {
    expect floats_at(tab, x, y) == "a target letter"
  }

  expect surface_color(tab, 312, 0).a == 0
}

test "the example in README.md wins the first dish" {
  set_time_limit(120s)
  tab = open_game()
  for (word, x, y, left) in [
    ("gnu", 700, -300, "Bring in O, N and E. Clear out G and U."),
    ("duo", 500, 500, "Bring in O and E. Clear out U."),
    ("bee", -900, 300, "Bring in E."),
  ] {
    expect tab.texts(css("#left")) == [left]
    tab.click("Hint")
    wait(200ms)
    expect tab.value("Soap word") == word and surface_color(tab, x, y).a == 255
    click_milk(tab, x, y)
    wait(200ms)
  }

  expect tab.is_visible("Gathered") and score(tab) == "3 drops" and tab.is_visible("Next dish")
}

test "Undo puts back the letters, the dye and the word, even in the middle of a move" {
  set_time_limit(120s)
  tab = open_game(is_animated: true)
  expect tab.is_disabled("Undo") and tab.is_disabled("Start over")
  drop(tab, "gnu", 700, -300)
  wait(1500ms)
  before = dye_samples(tab)
  tab.type("Soap word", "bee")
  click_milk(tab, -900, 300)
  wait(500ms)
  expect dye_samples(tab) != before
  tab.click("Undo")
  wait(500ms)
  expect dye_samples(tab) == before and floats_at(tab, -656, 236) == "a target letter"
  expect tab.value("Soap word") == "bee" and score(tab) == "1 drop"
}

test "playing again starts from a clean dish" {
  set_time_limit(120s)
  tab = open_game()
  clean = dye_samples(tab)
  play(tab, first_win)
  tab.click("Play again")
  wait(300ms)
  expect dye_samples(tab) == clean and floats_at(tab, -109, 93) == "a stray"
  expect score(tab) == "0 drops" and tab.count(css(".done")) == 0
}

test "drops that are made in a hurry all play out, and the win waits for the letters" {
  set_time_limit(120s)
  tab = open_game(is_animated: true)
  play(tab, first_win)
  expect score(tab) == "3 drops" and not tab.is_visible("Gathered")
  wait(5s)
  expect tab.is_visible("Gathered") and floats_at(tab, 0, 870) == "a target letter"
}

test "only a plain letter begins a new word, and the field holds twenty" {
  set_time_limit(120s)
  tab = open_large_game()
  tab.click("Hint")
  for key in ["ctrl+c", "alt+c", "7"] { tab.press(key) }
  expect tab.value("Soap word") == "gnu" and shows_first_cross(tab)
  tab.press("c")
  expect tab.value("Soap word") == "c" and tab.is_focused("Soap word")
  expect not shows_first_cross(tab)
  for _ in 0..25 { tab.press("a") }
  expect tab.value("Soap word") == "c" + "a".repeat(19)
}

test "nothing that's done at random breaks the page" {
  set_time_limit(180s)
  tab = open_game()
  tab.set_frame_rate(2)
  tab.run_random_steps(60)
}
