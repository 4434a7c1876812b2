import test_tabs { BrowserTab, css, wait }
import ../player {
  aim, floats_at, open_game, open_large_game, pixels, play, score, stored_save, surface_color,
  tap_milk,
}

with test_tabs

const dish = css("#dish")

fn has_dropped(tab: BrowserTab) -> Bool { score(tab) != "0 drops" }

fn is_ink(tab: BrowserTab, x: Int, y: Int) -> Bool {
  color = surface_color(tab, x, y)
  color.a == 255 and color.r < 140
}

test "the forecast shows where a letter would go, with an arrow for each push" {
  tab = open_game()
  tab.type("Soap word", "tutu")
  aim(tab, -109, -407)
  wait(200ms)

  // The U would go down from 93 to 358, which just clears the ring's line, and then on to 527. The
  // barbs of an arrow reach 24 back from its tip, and 20 to each side.
  expect is_ink(tab, -109, 220) and is_ink(tab, -109, 430)
  expect surface_color(tab, -127, 336).a == 255 and surface_color(tab, -127, 220).a == 0
  expect surface_color(tab, -109, 560).a > 100 and surface_color(tab, -109, 610).a == 0
  expect tab.texts(css("#forecast")) == ["After a drop here: Bring in O, N and E. Clear out G."]
  expect not has_dropped(tab)
}

test "a screen reader is told when a drop would solve the dish" {
  set_time_limit(120s)
  tab = open_large_game()
  play(tab, ["gnu", "duo"])
  tab.click("Hint")
  expect tab.texts(css("#forecast[role=status]")) == ["A drop here would solve the dish."]
  expect score(tab) == "2 drops"
}

test "letting go off the milk drops nothing, and keeps the word" {
  tab = open_game()
  tab.type("Soap word", "up")
  aim(tab, 0, 0)
  tab.pointer_down()
  aim(tab, 950, 950)
  tab.pointer_up()
  expect not has_dropped(tab) and tab.value("Soap word") == "up"
}

test "letting go on the rim beside a hint's cross drops nothing, and on the milk drops on it" {
  set_time_limit(120s)
  is_finger = each(true, false)
  tab = open_game(has_touch: is_finger)
  play(tab, ["gnu", "duo"])
  tab.click("Hint")
  wait(200ms)

  // From the cross, the E's arrow passes through this place.
  expect is_ink(tab, -500, 224)
  if is_finger {
    tab.finger_down(dish, pixels(tab, -500), pixels(tab, 200))
    tab.finger_move(dish, pixels(tab, -965), pixels(tab, 322))
  } else {
    aim(tab, -500, 200)
    tab.pointer_down()
    aim(tab, -965, 322)
  }

  wait(200ms)
  expect surface_color(tab, -500, 224).a == 0 and tab.texts(css("#forecast")).join("") == ""
  if is_finger { tab.finger_up() } else { tab.pointer_up() }
  wait(200ms)
  expect score(tab) == "2 drops" and tab.value("Soap word") == "bee" and is_ink(tab, -900, 300)

  tap_milk(tab, -850, 280)
  wait(200ms)
  expect tab.is_visible("Solved in 3 drops, which is right on par.")
  expect stored_save(tab, :free)?.contains(`{"word":"bee","x":-900,"y":300}`) == true
}

test "a hint that comes while the pointer is held off the milk promises no drop" {
  set_time_limit(120s)
  tab = open_game()
  aim(tab, 0, 0)
  tab.pointer_down()
  aim(tab, 950, 950)
  tab.press_in("Hint", "enter")
  expect tab.value("Soap word") == "gnu" and tab.texts(css("#forecast")).join("") == ""
  tab.pointer_up()
  expect not has_dropped(tab)
  tab.press("enter")
  expect has_dropped(tab)
}

test "a right click drops nothing" {
  tab = open_game()
  tab.type("Soap word", "up")
  tab.right_click(dish)
  expect not has_dropped(tab)
}

test "a finger aims as it slides, and drops where it lifts" {
  tab = open_game(has_touch: true)
  tab.type("Soap word", "up")
  tab.finger_down(dish, pixels(tab, 400), pixels(tab, 0))
  tab.finger_move(dish, pixels(tab, -109), pixels(tab, -407))
  expect not has_dropped(tab)
  tab.finger_up()
  wait(200ms)
  expect has_dropped(tab) and floats_at(tab, -109, 358) == "a stray"
}

test "a second finger, or a touch that's interrupted, drops nothing" {
  tab = open_game(has_touch: true)
  tab.type("Soap word", "up")
  tab.finger_down(dish, pixels(tab, 400), pixels(tab, 0))
  tab.finger_down(dish, pixels(tab, -400), pixels(tab, 0), finger: 2)
  tab.finger_up(finger: 2)
  tab.cancel_touch()
  expect not has_dropped(tab)
  tab.tap(dish)
  expect has_dropped(tab)
}

test "a word can be typed, aimed and dropped with the keyboard alone" {
  tab = open_game()
  for key in ["u", "p", "enter"] { tab.press(key) }
  expect tab.value("Soap word") == "up" and tab.is_focused(dish) and not has_dropped(tab)

  // From the middle, this takes the soap to (-110, -400).
  for key in ["left", "left", "shift+left"] { tab.press(key) }
  for _ in 0..8 { tab.press("up") }
  tab.press("enter")
  wait(200ms)
  expect has_dropped(tab) and floats_at(tab, -109, 358) == "a stray"
  tab.press("g")
  expect tab.value("Soap word") == "g" and tab.is_focused("Soap word")
}

test "the arrow keys stop the soap at the edge of the milk" {
  set_time_limit(120s)
  tab = open_large_game()
  tab.type("Soap word", "ZIP")
  tab.press("enter")
  for _ in 0..25 { tab.press("right") }
  tab.press("enter")
  expect score(tab) == "1 drop"
  expect stored_save(tab, :free)?.contains(`{"word":"zip","x":999,"y":0}`) == true
}

test "an Enter that's held down picks the word and doesn't drop it" {
  tab = open_game()
  tab.type("Soap word", "up")
  tab.key_down("enter")
  tab.key_repeat("enter")
  tab.key_up("enter")
  expect tab.is_focused(dish) and not has_dropped(tab)
}

// A finger can't scroll from the dish while it has a word to aim.
test "the whole dish fits the screen, whichever way that's held" {
  set_time_limit(120s)
  tab = open_game()
  for (short, long) in [(340, 740), (320, 568), (360, 844), (768, 1024), (720, 1280)] {
    for (width, height) in [(long, short), (short, long)] {
      tab.resize(width, height)
      box = tab.bounding_box(css(".board"))
      expect F64(short * 2 / 3) <= box.height <= F64(short) and box.width == box.height
    }
  }
}
