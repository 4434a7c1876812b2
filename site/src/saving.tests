import test_tabs { becomes_true, css, wait }
import ./player {
  drop, dye_samples, first_win, floats_at, load_save, open_chain, open_dish, open_game,
  open_large_game, play, score, score_and_par, store_save, stored_save,
}
import ./rules/old_saves { old_chains, old_save }

with test_tabs

test "a reload in the middle of a dish keeps the letters, the dye and Undo" {
  set_time_limit(120s)
  tab = open_game()
  play(tab, ["gnu", "duo"])
  tab.click("Undo")
  wait(200ms)
  before = dye_samples(tab)
  tab.reload()
  wait(500ms)
  expect tab.texts(css(".done")) == ["N", "G"] and dye_samples(tab) == before
  tab.click("Undo")
  expect tab.value("Soap word") == "gnu"
}

test "an attempt that's started over doesn't come back after a reload" {
  set_time_limit(120s)
  tab = open_game()
  drop(tab, "gnu", 700, -300)
  expect score_and_par(tab) == "1 drop · par 3"
  tab.click("Start over")
  tab.reload()
  wait(300ms)
  expect score_and_par(tab) == "0 drops · par 3" and floats_at(tab, -74, -235) == "a stray"
}

test "a win is still there after a reload, and so is the next dish" {
  set_time_limit(120s)
  tab = open_game()
  play(tab, first_win)
  tab.reload()
  wait(500ms)
  expect tab.texts(css("#recipe li")) == ["gnu", "duo", "bee"]
  tab.click("Next dish")
  tab.reload()
  wait(500ms)
  expect tab.texts(css("#targets li")) == ["D", "R", "O", "P"]
  expect score_and_par(tab) == "0 drops · par 4"
}

test "a win with words from added_words.txt is still there after a reload" {
  set_time_limit(120s)
  tab = open_game()
  drop(tab, "gnu", 700, -300)
  drop(tab, "yours", 500, 500)
  drop(tab, "trees", -900, 300)
  expect tab.is_visible("Gathered") and score(tab) == "3 drops"
  tab.reload()
  wait(500ms)
  expect tab.texts(css("#recipe li")) == ["gnu", "yours", "trees"] and score(tab) == "3 drops"
}

// The rules' own tests run as native code, and the page works out its pushes in JavaScript.
test "the page still shows every win in an old save" {
  set_time_limit(120s)
  tab = open_game()
  load_save(tab, :free, old_save.utf8_lossy())
  expect tab.texts(css("#message .word")).join(" ")
    == "one drop will send every little color swirling across this sleeping moon"
  expect tab.texts(css("#extras small")) == [
    "Dish 13 · 6 drops", "Dish 14 · 9 drops", "Dish 15 · 8 drops", "Dish 16 · 6 drops",
    "Dish 17 · 9 drops", "Dish 18 · 8 drops", "Dish 19 · 7 drops", "Dish 20 · 5 drops",
    "Dish 21", "Dish 22",
  ]
  expect tab.is_visible(css("h2", text: "Dish 21")) and score(tab) == "2 drops"
}

test "chains that were saved before X had new words are all still there" {
  set_time_limit(120s)
  tab = open_chain()
  load_save(tab, :chain, old_chains.utf8_lossy())
  expect tab.texts(css("#message small"))[..4]
    == ["Dish 1 · 7 drops", "Dish 2 · 8 drops", "Dish 3 · 6 drops", "Dish 4"]
  play(tab, ["things"])
  tab.reload()
  wait(300ms)
  expect tab.texts(css("#chain li")) == ["fix", "xylophone", "equinox", "zip", "pat", "things"]
}

test "a drop that's saved after a winning one isn't read, and doesn't spoil the win" {
  set_time_limit(120s)
  tab = open_large_game()
  save = """
    \{"best": [[1, [\{"word": "gnu", "x": 700, "y": -300}, \{"word": "duo", "x": 500, "y": 500},
      \{"word": "bee", "x": -900, "y": 300}, \{"word": "cat", "x": 0, "y": 0}]]]}
    """
  load_save(tab, :free, save)
  expect tab.is_visible("Gathered") and score(tab) == "3 drops"
  expect tab.texts(css("#recipe li")) == ["gnu", "duo", "bee"]
  expect tab.texts(css("#message small"))[0] == "Dish 1 · 3 drops"
}

test "storage that can't be read gives the first dish" {
  set_time_limit(120s)
  tab = open_game()
  load_save(tab, :free, `{"current": -3}`)
  expect tab.is_visible("Dish 1") and floats_at(tab, -109, 93) == "a stray"
}

test "the game goes on when nothing can be saved" {
  set_time_limit(120s)
  tab = open_game()
  tab.set_storage_full(true)
  play(tab, first_win)
  tab.click("Next dish")
  expect tab.is_visible("Dish 2")
}

test "a tab that was left open doesn't wipe out the drops made in another" {
  set_time_limit(120s)
  (left_open, other) = (open_game(), open_game())
  play(other, ["gnu", "duo"])
  other.close()
  drop(left_open, "milk", 0, 0)
  left_open.reload()
  wait(500ms)
  expect score(left_open) == "3 drops"
  expect left_open.texts(css(".done")) == ["O", "N", "G", "U"]
}

// The claim in session.stet is tested in both tabs after each of these steps.
test "two tabs that take turns at a dish play one attempt" {
  set_time_limit(120s)
  (first, second) = (open_game(), open_game())
  drop(first, "gnu", 700, -300)
  drop(second, "milk", 0, 0)
  first.click("Undo")
  expect first.value("Soap word") == "milk"
  drop(second, "duo", 500, 500)
  drop(first, "bee", -900, 300)
  expect first.texts(css("#recipe li")) == ["gnu", "duo", "bee"]

  second.click("Start over")
  drop(second, "up", 0, 0)
  expect score(first) == "1 drop" and not first.is_visible("Gathered")
}

test "a tab that was hidden during another's drops has them when it's shown" {
  set_time_limit(120s)
  tab = open_game()
  tab.hide()
  attempt = `{"unfinished": [[1, [{"word": "gnu", "x": 700, "y": -300}]]]}`
  store_save(tab, :free, attempt)
  tab.show()
  wait(300ms)
  expect tab.texts(css(".done")) == ["N", "G"]
}

// The dye takes seconds to catch up, and a drop meanwhile pushes the letters from where they are
// now.
test "an attempt can be seen and aimed at as soon as it's opened" {
  set_time_limit(120s)
  tab = open_game()
  drop(tab, "milk", 0, 0)
  drop(tab, "milk", 0, 0)
  drop(tab, "up", -109, -407)
  tab.set_reduced_motion(false)
  tab.reload()
  tab.type("Soap word", "milk")
  wait(300ms)
  expect floats_at(tab, -109, 358) == "a stray" and tab.texts(css(".done")) == ["U"]
  expect tab.texts(css("#forecast")) == ["After a drop here: Bring in O, N and E. Clear out G."]
}

test "however an attempt is opened, its letters are in place, and later drops play out" {
  set_time_limit(180s)
  way = each("shelf", "next", "other tab")
  tab = open_game()
  play(tab, first_win)
  tab.click("Next dish")
  for _ in 0..2 {
    tab.click("Hint")
    tab.press("enter")
    wait(200ms)
  }

  left = tab.texts(css("#left"))
  attempt = stored_save(tab, :free) else panic("the attempt wasn't saved")
  if way == "other tab" { tab.click("Start over") } else { open_dish(tab, 1) }
  tab.set_reduced_motion(false)
  match way {
    "shelf" => open_dish(tab, 2)
    "next" => tab.click("Next dish")
    else => store_save(tab, :free, attempt)
  }

  expect tab.texts(css("#left")) == left
  wait(3s)
  tab.click("Hint")
  tab.press("enter")
  expect tab.texts(css("#left")) == left
  expect becomes_true(2s, () => tab.texts(css("#left")) != left)
}
