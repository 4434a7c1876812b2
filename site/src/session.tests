import test_tabs { BrowserTab, becomes_true, css, wait }
import ./player {
  aim, drop, dye_samples, first_win, floats_at, letter_at, open_dish, open_game, play,
  saved_picture, score, store_save, stored_save, tab_to,
}

with test_tabs

test "Undo after Start over brings back the whole attempt, and saves it again" {
  set_time_limit(120s)
  tab = open_game()
  tab.resize(1000, 640, pixel_ratio: 2.0)
  play(tab, ["gnu", "duo"])
  dye = dye_samples(tab)
  tab.click("Start over")
  wait(200ms)
  expect score(tab) == "0 drops" and dye_samples(tab) != dye
  tab.click("Undo")

  places = [(-366, 83), (-275, -256), (108, 220), (183, -168), (-656, 236)]
  for is_reloaded in [false, true] {
    if is_reloaded { tab.reload() }
    wait(500ms)
    expect score(tab) == "2 drops" and tab.value("Soap word") == "" and dye_samples(tab) == dye
    expect places.map(((x, y)) => letter_at(tab, x, y)) == ["U", "G", "O", "N", "E"]
  }

  drop(tab, "bee", -900, 300)
  expect tab.is_visible("Gathered") and score(tab) == "3 drops"
}

test "a hint doesn't stop Undo from bringing the attempt back, and the next takes back one drop" {
  set_time_limit(120s)
  tab = open_game()
  play(tab, ["gnu", "duo"])
  for button in ["Start over", "Hint", "Undo"] { tab.click(button) }
  expect score(tab) == "2 drops" and tab.value("Soap word") == ""
  tab.click("Undo")
  wait(200ms)
  expect score(tab) == "1 drop" and tab.value("Soap word") == "duo"
  expect floats_at(tab, 445, 460) == "a target letter"
}

test "a drop after Start over begins a new attempt for good" {
  set_time_limit(120s)
  tab = open_game()
  play(tab, ["gnu", "duo"])
  tab.click("Start over")
  drop(tab, "zip", 0, 0)
  tab.click("Undo")
  expect score(tab) == "0 drops" and tab.is_disabled("Undo")
}

test "another tab's drop after Start over begins a new attempt for good" {
  set_time_limit(120s)
  (first, second) = (open_game(), open_game())
  play(first, ["gnu", "duo"])
  first.click("Start over")
  second.reload()
  wait(300ms)
  drop(second, "bee", -900, 300)
  expect score(first) == "1 drop"
  first.click("Undo")
  expect score(first) == "0 drops" and first.value("Soap word") == "bee"
  expect first.is_disabled("Undo")
}

test "Undo after Play again brings back a win that isn't the best" {
  set_time_limit(120s)
  tab = open_game()
  play(tab, first_win)
  tab.click("Play again")
  drop(tab, "zip", 0, 0)
  play(tab, first_win)
  dye = dye_samples(tab)
  tab.click("Play again")
  tab.click("Undo")
  wait(200ms)
  expect score(tab) == "4 drops" and dye_samples(tab) == dye
  expect tab.texts(css("#recipe li")) == ["zip", "gnu", "duo", "bee"]
  expect tab.texts(css("#message small"))[0] == "Dish 1 · 3 drops"
}

test "typing, aiming and drops on other dishes leave the offer, and opening a dish ends it" {
  set_time_limit(120s)
  (tab, other) = (open_game(), open_game())
  open_dish(other, 2)
  play(tab, ["gnu", "duo"])
  tab.click("Start over")
  tab.type("Soap word", "bee")
  aim(tab, -900, 300)
  drop(other, "zip", 0, 0)
  expect tab.is_visible("Undo brings back your attempt.") and tab.is_enabled("Undo")
  open_dish(tab, each(1, 3))
  expect not tab.is_visible("Undo brings back your attempt.") and tab.is_disabled("Undo")
}

test "another tab's winning drop ends the offer, even if that win isn't kept" {
  set_time_limit(120s)
  (first, second) = (open_game(), open_game())
  play(first, first_win)
  first.click("Play again")
  drop(first, "zip", 0, 0)
  play(first, ["gnu", "duo"])
  first.click("Start over")
  expect first.is_enabled("Undo")
  drop(second, "bee", -900, 300)
  expect score(second) == "4 drops" and score(first) == "0 drops" and first.is_disabled("Undo")
}

test "neither Start over nor its Undo loses a drop that this tab hasn't heard of yet" {
  set_time_limit(120s)
  tab = open_game()
  play(tab, ["gnu", "duo"])
  button = each("Start over", "Undo")
  if button == "Undo" { tab.click("Start over") }
  attempt = `{"unfinished": [[1, [{"word": "bee", "x": -900, "y": 300}]]]}`
  store_save(tab, :free, attempt, is_heard: false)
  tab.click(button)
  expect score(tab) == "1 drop"
  tab.reload()
  tab.click("Undo")
  expect tab.value("Soap word") == "bee"
}

test "an attempt that's brought back in the middle of a move goes on to the same dye" {
  set_time_limit(120s)
  tab = open_game(is_animated: true)
  play(tab, ["gnu", "duo"])
  tab.click("Start over")
  wait(300ms)
  tab.click("Undo")
  wait(4s)
  dye = dye_samples(tab)
  tab.set_reduced_motion(true)
  tab.reload()
  wait(500ms)
  expect score(tab) == "2 drops" and dye_samples(tab) == dye
}

test "an attempt can be brought back when nothing can be saved" {
  set_time_limit(120s)
  tab = open_game()
  tab.set_storage_full(true)
  play(tab, ["gnu", "duo"])
  tab.click("Start over")
  expect score(tab) == "0 drops"
  tab.click("Undo")
  expect score(tab) == "2 drops"
}

test "the best win can be seen and saved in the middle of an attempt, which is still there after" {
  set_time_limit(180s)
  tab = open_game()
  play(tab, first_win)
  (dye, picture) = (dye_samples(tab), saved_picture(tab).body)
  tab.click("Play again")
  drop(tab, "zip", 0, 0)
  drop(tab, "gnu", 700, -300)
  tab.click("See your best")
  wait(500ms)
  expect score(tab) == "3 drops" and tab.texts(css("#recipe li")) == ["gnu", "duo", "bee"]
  expect dye_samples(tab) == dye and saved_picture(tab).body == picture
  tab.click("Watch again")
  expect not tab.is_visible("Play again")

  if each("button", "reload") == "button" {
    tab.click("Back to your attempt")
  } else {
    tab.reload()
  }

  wait(500ms)
  expect score(tab) == "2 drops" and floats_at(tab, 183, -168) == "a target letter"
  expect tab.texts(css(".done")) == ["N", "G"]
}

test "only a dish that's been won has a best, and with no attempt it's shown with Play again" {
  set_time_limit(120s)
  tab = open_game()
  expect not tab.is_visible("See your best")
  play(tab, first_win)
  expect not tab.is_visible("See your best")
  tab.click("Play again")
  tab.click("See your best")
  expect tab.is_visible("Gathered") and score(tab) == "3 drops"
  expect tab.is_visible("Play again") and not tab.is_visible("Back to your attempt")
  tab.click("Next dish")
  expect not tab.is_visible("See your best")
}

// This leaves the tab on an attempt of one drop, at a dish that it has won in three.
fn open_rematch() -> BrowserTab {
  tab = open_game()
  play(tab, first_win)
  tab.click("Play again")
  drop(tab, "zip", 0, 0)
  tab
}

test "another tab's drops leave the best win showing, and going back opens them" {
  set_time_limit(120s)
  (tab, other) = (open_rematch(), open_game())
  tab.click("See your best")
  drop(other, "gnu", 700, -300)
  expect tab.texts(css("#recipe li")) == ["gnu", "duo", "bee"]
  tab.click("Back to your attempt")
  expect score(tab) == "2 drops" and tab.texts(css(".done")) == ["N", "G"]
}

test "bringing back a win doesn't displace a later one that ties with it" {
  set_time_limit(120s)
  (tab, other) = (open_rematch(), open_game())
  tab.click("See your best")
  other.click("Undo")
  drop(other, "bee", -900, 300)
  play(other, ["gnu", "duo"])
  expect other.texts(css("#recipe li")) == ["bee", "gnu", "duo"]
  kept = stored_save(other, :free)
  tab.click("Play again")
  tab.click("Undo")
  expect tab.texts(css("#recipe li")) == ["gnu", "duo", "bee"]
  expect stored_save(tab, :free) == kept
}

test "a first win doesn't offer See your best while its letters are still moving" {
  set_time_limit(120s)
  tab = open_game(is_animated: true)
  play(tab, first_win)
  expect tab.is_visible("Hint") and not tab.is_visible("See your best")
  tab.click("Start over")
  expect tab.is_visible("See your best") and tab.is_visible("Undo brings back your win.")
}

test "the keys go to the best win and back, even if one is held" {
  set_time_limit(120s)
  key = each("enter", "space")
  tab = open_rematch()
  for (button, drops) in [("See your best", "3 drops"), ("Back to your attempt", "1 drop")] {
    tab_to(tab, button)
    tab.key_down(key)
    wait(500ms)
    tab.key_repeat(key)
    tab.key_up(key)
    expect score(tab) == drops
  }

  tab.press("g")
  expect tab.value("Soap word") == "g"
}

test "the ways to the best win and back fit a phone, and the win is brought into view" {
  set_time_limit(120s)
  tab = open_rematch()
  tab.resize(each(320, 390), 700)
  tab.click("See your best")
  wait(500ms)
  expect tab.is_visible("Back to your attempt") and not tab.overflows_horizontally(css("html"))
  expect tab.bounding_box(css("#dish")).y >= 0.0
  tab.click("Back to your attempt")
  tab.click("Start over")
  expect not tab.overflows_horizontally(css("html"))
  expect not tab.bounding_box("See your best").overlaps(tab.bounding_box(css("#way-back")))
}
