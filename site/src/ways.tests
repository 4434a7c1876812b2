// Choosing between free play and Word chain, and what each keeps.
import json
import test_tabs { BrowserTab, css, wait }
import ./player {
  first_win, load_save, open_chain, open_dish, open_game, open_large_game, play, score,
  score_and_par, shows_first_cross, store_save, stored_save, tab_to, to_come, way_on,
}
import ./rules/old_saves { old_save }
import ./rules/samples { all_but_the_first_won }

with test_tabs

fn first_caption(tab: BrowserTab) -> Text { tab.texts(css("#message small"))[0] }

test "a chain's win isn't a win in free play" {
  set_time_limit(120s)
  tab = open_chain()
  play(tab, ["grunt", "tour", "reef"])
  expect tab.is_visible("Gathered") and first_caption(tab) == "Dish 1 · 3 drops"
  expect tab.texts(css("#shelf-way")) == ["Word chain"]
  tab.click("Free play")
  expect score(tab) == "0 drops" and first_caption(tab) == "Dish 1"
  expect tab.texts(css("#shelf-way")) == ["Free play"] and not tab.is_visible("See your best")
  tab.click("Word chain")
  expect tab.texts(css("#recipe li")) == ["grunt", "tour", "reef"]
  tab.click("Play again")
  play(tab, ["gnu", "duo"])
  expect score(tab) == "1 drop"
  tab.click("See your best")
  expect tab.texts(css("#recipe li")) == ["grunt", "tour", "reef"]
}

test "a win in free play isn't a chain's, even if its words form one" {
  set_time_limit(120s)
  tab = open_game()
  play(tab, ["grunt", "tour", "reef"])
  expect tab.is_visible("Gathered")
  tab.click("Word chain")
  expect score(tab) == "0 drops" and first_caption(tab) == "Dish 1"
}

test "each way keeps its own attempt, and a reload keeps the way" {
  set_time_limit(120s)
  tab = open_game()
  expect way_on(tab) == "Free play"
  play(tab, ["gnu", "duo"])
  tab.click("Word chain")
  expect score(tab) == "0 drops"
  play(tab, ["grunt"])
  tab.reload()
  wait(300ms)
  expect way_on(tab) == "Word chain" and score(tab) == "1 drop" and to_come(tab) == "T"
  tab.click("Free play")
  wait(300ms)
  expect score_and_par(tab) == "2 drops · par 3"
  play(tab, ["bee"])
  expect tab.is_visible("Gathered")
  tab.click("Word chain")
  expect score(tab) == "1 drop" and first_caption(tab) == "Dish 1"
}

test "Undo brings back a chain after Start over, until the way is switched" {
  set_time_limit(120s)
  tab = open_chain()
  play(tab, ["grunt", "tour"])

  // Pressing the way that's already on isn't a switch.
  for button in ["Start over", "Word chain", "Undo"] { tab.click(button) }
  expect score(tab) == "2 drops" and to_come(tab) == "R"
  for button in ["Start over", "Free play", "Word chain"] { tab.click(button) }
  expect score(tab) == "0 drops" and tab.is_disabled("Undo")
}

test "a hint stays when the way that's on is pressed, and goes at a switch" {
  set_time_limit(120s)
  tab = open_large_game()
  for button in ["Hint", "Free play"] { tab.click(button) }
  expect tab.value("Soap word") == "gnu" and shows_first_cross(tab)
  tab.click("Word chain")
  expect tab.value("Soap word") == "" and not shows_first_cross(tab)
}

test "a tab keeps its own way, and follows another tab only within it" {
  set_time_limit(120s)
  first = open_game()
  second = open_chain()
  expect way_on(first) == "Free play"
  play(first, ["gnu", "duo"])
  play(second, ["grunt"])
  expect score(first) == "2 drops" and score(second) == "1 drop"
  first.click("Word chain")
  play(first, ["tour"])
  for tab in [first, second] { expect score(tab) == "2 drops" and to_come(tab) == "R" }
  first.click("Free play")
  for word in ["duo", "gnu"] {
    first.click("Undo")
    expect first.value("Soap word") == word
  }
}

test "the offer to undo Start over ends at another tab's drop only in the same way" {
  set_time_limit(120s)
  (first, second) = (open_chain(), open_game())
  play(first, ["grunt", "tour", "reef"])
  first.click("Play again")
  play(first, ["grunt", "tilt", "tour"])
  first.click("Start over")
  third = open_game()
  third.click("Free play")
  play(third, first_win)
  expect first.is_enabled("Undo")

  // This win is longer than the best, so only the count of drops changes.
  play(second, ["reef"])
  expect score(second) == "4 drops" and score(first) == "0 drops" and first.is_disabled("Undo")
}

test "an altered save's chains are read only as far as they keep the rules" {
  set_time_limit(120s)
  tab = open_chain()
  load_save(tab, :chain, """
    \{"best": [[1, [\{"word": "gnu", "x": 700, "y": -300}, \{"word": "duo", "x": 500, "y": 500},
      \{"word": "bee", "x": -900, "y": 300}]]],
    "unfinished": [[1, [\{"word": "grunt", "x": 700, "y": -300}, \{"word": "duo", "x": 500, "y": 500},
      \{"word": "reef", "x": -900, "y": 300}]]]}
    """)
  expect score(tab) == "1 drop" and first_caption(tab) == "Dish 1"
  expect to_come(tab) == "T" and not tab.is_visible("See your best")
}

test "an old save belongs to free play, and switching keeps the dish" {
  set_time_limit(120s)
  tab = open_game()
  store_save(tab, :free, old_save.utf8_lossy())
  tab.reload()
  expect way_on(tab) == "Free play" and tab.count(css(".shelf canvas")) == 20
  kept = stored_save(tab, :free)
  tab.click("Word chain")
  tab.reload()
  expect tab.is_visible(css("h2", text: "Dish 21")) and score(tab) == "0 drops"
  expect tab.count(css(".shelf canvas")) == 0
  expect tab.texts(css("#extras small")) == ["Dish 13", "Dish 21"]
  open_dish(tab, 1)
  play(tab, ["grunt", "tour", "reef"])
  expect tab.count(css("blockquote")) == 0
  tab.click("Next dish")
  expect tab.is_visible(css("h2", text: "Dish 2")) and stored_save(tab, :free) == kept
}

test "twelve chains reveal the whole message, in Word chain alone" {
  set_time_limit(120s)
  tab = open_chain()
  store_save(tab, :chain, json.encode(all_but_the_first_won(:chain)))
  play(tab, ["grunt", "tour", "reef"])
  expect tab.count(css("blockquote")) == 1
  tab.click("Free play")
  play(tab, first_win)
  expect tab.is_visible("Gathered") and tab.count(css("blockquote")) == 0
}

test "the keys switch ways, and one that's held doesn't skip the win that it opens" {
  set_time_limit(120s)
  key = each("enter", "space")
  tab = open_game()
  play(tab, first_win)
  for (way, drops) in [("Word chain", "0 drops"), ("Free play", "3 drops")] {
    tab_to(tab, way)
    tab.key_down(key)
    wait(500ms)
    tab.key_repeat(key)
    tab.key_up(key)
    expect way_on(tab) == way and score(tab) == drops
  }
}

test "both ways keep their games when nothing can be saved" {
  set_time_limit(120s)
  tab = open_game()
  tab.set_storage_full(true)
  play(tab, ["gnu", "duo"])
  tab.click("Word chain")
  play(tab, ["grunt", "duo"])
  expect way_on(tab) == "Word chain" and score(tab) == "1 drop"
  tab.click("Free play")
  expect score(tab) == "2 drops"
}
