import json
import test_tabs { BrowserTab, css, wait }
import ../player {
  click_milk, drop, first_win, is_in_view, load_save, open_chain, open_dish, open_game, play,
  prompt_of, score, score_and_par, surface_color, to_come,
}
import ../rules/chain { Way }
import ../rules/game
import ../rules/progress { Progress }
import ../rules/recipes { DishNumber }
import ../rules/samples { all_but_xylophone, long_chain }
import ../rules/tally
import ../rules/words

with test_tabs

test "following every hint solves the dish in par" {
  set_time_limit(120s)
  tab = open_game()
  expect score_and_par(tab) == "0 drops · par 3"
  for _ in 0..3 {
    tab.click("Hint")
    tab.press("enter")
    wait(200ms)
  }

  expect tab.texts(css("#verdict")) == ["Solved in 3 drops, which is right on par."]
}

test "a word that pushes nothing still counts as a drop" {
  set_time_limit(120s)
  tab = open_game()
  drop(tab, "milk", 0, 0)
  play(tab, first_win)
  expect tab.texts(css("#verdict")) == ["Solved in 4 drops, which is 1 over par."]
}

test "a click near the hint's cross lands on it" {
  set_time_limit(120s)
  tab = open_game()
  tab.click("Hint")
  expect prompt_of(tab) == "GNU pushes G, N and U. Try it on the cross."

  // The cross is at (700, -300). From here, the N would have gone well below the ring.
  click_milk(tab, 700, -370)
  wait(200ms)
  expect tab.texts(css(".done")) == ["N", "G"]
}

test "the cross goes when the word is changed" {
  set_time_limit(120s)
  tab = open_game()
  tab.click("Hint")
  wait(200ms)
  expect surface_color(tab, 700, -300).a == 255
  tab.type("Soap word", "gum")
  wait(200ms)
  expect surface_color(tab, 700, -300).a == 0
}

test "the most crowded dish of the message fits a small phone" {
  set_time_limit(120s)
  tab = open_game()
  tab.resize(340, 700)
  open_dish(tab, 11)
  expect tab.count(css(".token")) == 15 and not tab.overflows_horizontally(css("html"))
}

test "the sound stays off once it's turned off" {
  tab = open_game()
  expect tab.attribute("Sound", "aria-pressed") == "true"
  tab.click("Sound")
  tab.reload()
  expect tab.attribute("Sound", "aria-pressed") == "false"
}

// The rules' own tests run as native code, and the page works out its hints in JavaScript.
test "a chain has its own par, and following every hint takes that many drops" {
  set_time_limit(120s)
  tab = open_game()
  open_dish(tab, 3)
  wait(300ms)
  expect score_and_par(tab) == "0 drops · par 5"
  tab.click("Word chain")
  wait(300ms)
  expect score_and_par(tab) == "0 drops · par 6"
  for _ in 0..6 {
    tab.click("Hint")
    wait(200ms)
    tab.press("enter")
    wait(200ms)
  }

  expect tab.texts(css("#verdict")) == ["Solved in 6 drops, which is right on par."]
}

test "Hint gives XYLOPHONE when it's the last word for X" {
  set_time_limit(120s)
  tab = open_chain()
  play(tab, all_but_xylophone + ["zip"])
  tab.click("Hint")
  wait(200ms)
  expect tab.value("Soap word") == "xylophone"
}

test "the page goes on while a chain's hint is found, and a late hint replaces nothing" {
  set_time_limit(120s)
  tab = open_chain()
  tab.click("Hint")
  expect prompt_of(tab) == "Looking for a hint…"
  meanwhile = each("typed", "dropped", "switched")
  match meanwhile {
    "typed" => tab.type("Soap word", "milk")
    "dropped" => play(tab, ["fix"])
    else => tab.click("Free play")
  }

  wait(2s)
  expect tab.value("Soap word") == if meanwhile == "typed" { "milk" } else { "" }
}

// Opens a dish after this many drops that don't win.
fn open_attempt(way: Way, number: DishNumber, drops: Int, has_touch: Bool = false) -> BrowserTab {
  var kept = Progress {}
  kept.record(number, game.replay(recipes.pour(number), long_chain(drops).drops(), way: way))
  tab = open_game(has_touch: has_touch)
  tab.click(way.label)
  load_save(tab, way, json.encode(kept))
  expect tab.is_visible(css("h2", text: "Dish {number}")) and score(tab) == "{drops} drops"
  tab
}

// The parts of the game that a window of this size doesn't show whole, at the top of the page.
fn out_of_view(tab: BrowserTab, width: Int, height: Int) -> List<Text> {
  tab.resize(width, height)
  expect tab.bounding_box(css("html")).y == 0.0
  parts: List<Text> = [css(".board"), "Soap word", "Undo", "Start over", "Hint"]
  parts.filter(part => not is_in_view(tab, part, width, height))
}

test "the dish, the field and the tools are in view in the usual large windows, however long a chain is" {
  set_time_limit(120s)
  (way, drops) =
    each((Way.free, 0), (Way.free, 12), (Way.chain, 0), (Way.chain, 12), (Way.chain, 200))
  tab = open_attempt(way, DishNumber(each(1, 8, 11)), drops)
  if way == :chain { expect tab.count(css("#chain li")) == drops }
  for (width, height) in [(1920, 950), (1536, 864), (1512, 860), (1440, 820), (1280, 720)] {
    expect out_of_view(tab, width, height) == []
  }

  for text in ["swirling", "zzz", to_come(tab)] {
    tab.type("Soap word", text)
    expect out_of_view(tab, 1280, 720) == []
  }
}

test "they're in view in every window from 1280 by 720 up, when the panel has the most to say" {
  set_time_limit(180s)
  tab = open_attempt(each(Way.free, Way.chain), 11, 0, has_touch: each(false, true))
  dish = recipes.pour(11)
  if each("the longest prompt", "the longest heading") == "the longest prompt" {
    tab.type("Soap word", words.all.max_by(word => tally.what_it_pushes(word, dish).size) else "")
  } else {
    for list in ["#targets", "#strays"] {
      for i in 1..=tab.count(css("{list} li")) {
        token = css("{list} li:nth-child({i}) .token")
        if tab.attribute(token, "aria-pressed") == "false" { tab.click(token) }
      }
    }
  }

  tab.scroll_by(css(".board"), 0.0, -1000.0)
  for width in [1280, 1920] {
    for height in 720..=1000 by 10 { expect out_of_view(tab, width, height) == [] }
  }
}
