import json
import random
import test_tabs { TestColor, becomes_true, css, wait }
import ../art/png { Picture }
import ../art/reading
import ../player {
  click_milk, difference, dye_samples, first_win, floats_at, is_in_view, open_game, plain_milk,
  play, saved_picture, score, store_save, tap_milk,
}
import ../rules/chain { Way }
import ../rules/samples { all_but_the_first_won }

with test_tabs

test "the saved picture is a large PNG that's named for its word" {
  set_time_limit(120s)
  tab = open_game()
  play(tab, first_win)
  file = saved_picture(tab)
  expect file.name == "soap-words-one.png"
  expect file.body[1..4] == "PNG".bytes
    and file.body.be32(16) == 1800
    and file.body.be32(20) == 2150
}

const backdrop = TestColor { r: 0x14, g: 0x24, b: 0x3a, a: 255 }

fn is_ink(picture: Picture, x: F64, y: F64) -> Bool {
  difference(picture.color_at(x, y), backdrop) > 200
}

// The stretches of columns that have ink between these rows, from left to right.
fn inked_stretches(picture: Picture, top: Int, bottom: Int) -> List<(Int, Int)> {
  var stretches = List<(Int, Int)>()
  for x in 0..picture.width {
    if not List.filled_by(bottom - top, i => top + i).any(y => is_ink(picture, F64(x), F64(y))) {
      continue
    }

    if stretches.last()?.1 == x {
      stretches[stretches.size - 1].1 += 1
    } else {
      stretches.push((x, x + 1))
    }
  }

  stretches
}

// The title is 120 pixels in size, and stands on row 1900.
fn title_of(picture: Picture) -> Text {
  scale = 120.0 / 74.0
  var title = ""
  for (left, right) in inked_stretches(picture, 1810, 1900) {
    title += reading.capital((across, down) => {
      x = F64(left + right) / 2.0 + across * scale
      F64(left) <= x < F64(right) and is_ink(picture, x, 1900.0 + (down - 25.0) * scale)
    })
  }

  title
}

test "the saved picture has the finished dye and its caption, even while the dish is swirling" {
  set_time_limit(180s)
  tab = open_game()
  play(tab, first_win)
  finished = dye_samples(tab)
  tab.set_reduced_motion(false)
  tab.click("Watch again")
  picture = png.decode(saved_picture(tab).body)

  // The milk is 1560 across, and 120 in from the corner. The two pictures can differ where a sample
  // falls on the edge of a streak.
  saved = List.filled_by(
    36,
    i => picture.color_at(
      120.0 + 1560.0 * F64(i % 6 + 2) / 9.0,
      120.0 + 1560.0 * F64(i / 6 + 2) / 9.0,
    ),
  )
  expect List.filled_by(36, i => difference(saved[i], finished[i])).count(it => it < 90) >= 32
  expect saved.count(color => difference(color, plain_milk) > 90) >= 10

  expect picture.color_at(20.0, 20.0) == backdrop and is_ink(picture, 900.0, 100.0)
  expect title_of(picture) == "ONE"

  // The smaller lines aren't read, but they're there.
  expect inked_stretches(picture, 1945, 1995).size >= 5
    and inked_stretches(picture, 2055, 2090).size >= 5
}

test "the same drops give the same picture in both ways, but for a longer last line in a chain" {
  set_time_limit(180s)
  tab = open_game()
  for way in ["Free play", "Word chain"] {
    tab.click(way)
    play(tab, ["grunt", "tour", "reef"])
    _ = saved_picture(tab)
  }

  [free, chain] = tab.downloads().map(file => png.decode(file.body)) else panic("there are two")
  for x in 0..1800 by 50 {
    for y in 0..2050 by 50 {
      expect free.color_at(F64(x), F64(y)) == chain.color_at(F64(x), F64(y))
    }
  }

  // The line is centered, and " · Word chain" is about 200 pixels wide.
  expect 85 < inked_stretches(free, 2055, 2090)[0].0 - inked_stretches(chain, 2055, 2090)[0].0 < 125
}

test "watching again plays the same drops to the same picture" {
  set_time_limit(120s)
  tab = open_game()
  play(tab, first_win)
  finished = dye_samples(tab)
  tab.set_reduced_motion(false)
  tab.click("Watch again")
  wait(200ms)
  expect tab.texts(css("#recipe [aria-current=true]")) == ["gnu"]
  expect floats_at(tab, -656, 236) == "a target letter" and dye_samples(tab) != finished
  wait(1500ms)
  expect tab.texts(css("#recipe [aria-current=true]")) == ["duo"]
  tab.set_reduced_motion(true)
  wait(2500ms)
  expect dye_samples(tab) == finished and score(tab) == "3 drops"
}

test "the last of the twelve dishes reveals the whole message" {
  set_time_limit(120s)
  kept = all_but_the_first_won(:free)
  expect kept.whole_message(:free) is none
  tab = open_game()
  store_save(tab, :free, json.encode(kept))
  play(tab, first_win)
  expect tab.texts(css("blockquote"))
    == ["One drop will send every little color swirling across this sleeping moon."]
  tab.click("Next dish")
  expect tab.is_visible(css("h2", text: "Dish 13"))
}

test "with reduced motion, watching again stops at each drop" {
  set_time_limit(120s)
  tab = open_game()
  play(tab, first_win)
  tab.set_frame_rate(each(10, 60))
  tab.click("Watch again")
  wait(500ms)
  expect floats_at(tab, -74, -235) == "a stray"
  for word in ["gnu", "duo", "bee"] {
    expect tab.texts(css("#recipe [aria-current=true]")) == [word]
    wait(1s)
  }

  expect floats_at(tab, 0, 870) == "a target letter"
}

test "a key that's still held from the winning drop doesn't skip the win" {
  set_time_limit(120s)
  key = each("space", "enter")
  tab = open_game()
  for _ in 0..2 {
    tab.click("Hint")
    tab.press(key)
    wait(200ms)
  }

  tab.click("Hint")
  tab.key_down(key)
  wait(500ms)
  tab.key_repeat(key)
  tab.key_up(key)
  expect tab.is_visible("Gathered")
  tab.press(key)
  expect tab.is_visible(css("h2", text: "Dish 2"))
}

const milk = css("#milk")

test "on a small phone the milk is in view through a win, Watch again and Next dish" {
  set_time_limit(120s)
  (width, height) = each((375, 553), (360, 560), (667, 375))
  tab = open_game(is_animated: true, has_touch: true)
  tab.resize(width, height)
  for (x, y) in [(700, -300), (500, 500), (-900, 300)] {
    tab.tap("Hint")
    expect is_in_view(tab, milk, width, height)
    tap_milk(tab, x, y)
  }

  always(() => is_in_view(tab, milk, width, height), () => wait(5s))
  expect tab.texts(css("#recipe li")) == ["gnu", "duo", "bee"]
  expect tab.count(css("#recipe [aria-current=true]")) == 0
  for button in ["Watch again", "Next dish"] {
    tab.scroll_by(milk, 0.0, 400.0)
    expect not is_in_view(tab, milk, width, height)
    tab.tap(button)
    wait(200ms)
    expect is_in_view(tab, milk, width, height)
  }

  expect tab.is_visible(css("h2", text: "Dish 2"))
}

test "once the letters of a win by keyboard have landed, Enter opens the next dish" {
  set_time_limit(120s)
  tab = open_game(is_animated: true)
  tab.resize(1280, 800)
  for _ in 0..3 {
    tab.click("Hint")
    tab.press("enter")
  }

  expect becomes_true(5s, () => tab.is_visible("Solved in 3 drops, which is right on par."))
  tab.press("enter")
  expect tab.is_visible(css("h2", text: "Dish 2"))
}

type Means = finger | mouse | key

// A run takes some seconds, so there are just two windows for each way and means.
test "in any window a win leaves the milk where it is, and Watch again and Next dish show it all" {
  set_time_limit(120s)
  seed = each(0..12)
  (way, means) = (Way.all[seed % 2], Means.all[seed % 3])
  var rng = random.new(seed)
  (width, height, scroll) = (320 + rng.below(780), 320 + rng.below(400), rng.below(301) - 150)
  tab = open_game(has_touch: means == :finger)
  tab.resize(width, height)
  tab.click(way.label)
  play(tab, ["grunt", "tour"])
  tab.click("Hint")
  wait(200ms)
  tab.set_reduced_motion(false)
  match means {
    :finger => tap_milk(tab, -900, 300)
    :mouse => click_milk(tab, -900, 300)
    :key => tab.press("enter")
  }

  // The player may scroll before the letters land.
  tab.scroll_by(milk, 0.0, F64(scroll))
  before = tab.bounding_box(milk)
  expect not tab.is_visible("Gathered")
  tab.set_reduced_motion(true)
  wait(300ms)
  expect tab.is_focused("Next dish") and tab.bounding_box(milk) == before

  for button in ["Watch again", "Next dish"] {
    tab.scroll_by(milk, 0.0, 2000.0)
    match means {
      :finger => tab.tap(button)
      :mouse => tab.click(button)
      :key => tab.press_in(button, "enter")
    }

    wait(200ms)
    expect is_in_view(tab, milk, width, height)
  }
}
