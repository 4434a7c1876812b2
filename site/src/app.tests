// The first dish's target is ONE. Its O is at (445, 460), its N at (591, -285) and its E at
// (-656, 236). The strays are U at (-109, 93) and G at (-74, -235), in a ring of radius 312.
import test_tabs
import ./player { drop, dye_samples, floats_at, open_game, surface_color }

with test_tabs

test "the first dish is drawn with its ring and its letters" {
  tab = open_game()
  for (x, y) in [(445, 460), (591, -285), (-656, 236)] {
    expect floats_at(tab, x, y) == "a target letter"
  }

  expect floats_at(tab, -109, 93) == "a stray" and floats_at(tab, -74, -235) == "a stray"
  expect surface_color(tab, 312, 0).a == 255 and surface_color(tab, 270, 0).a == 0
}

test "a word drives away just its own letters, which trail dye" {
  tab = open_game()
  before = dye_samples(tab)

  // The U is 500 from the soap, so it goes 235.
  drop(tab, "up", -109, -407)
  expect floats_at(tab, -109, 93) == "nothing" and floats_at(tab, -109, 360) == "a stray"
  expect floats_at(tab, -74, -235) == "a stray"
  expect dye_samples(tab) != before
}
