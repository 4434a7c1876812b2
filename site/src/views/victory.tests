import json
import test_tabs { becomes_true, css, wait }
import ../player { dye_samples, floats_at, open_game, solve_first_dish }
import ../rules/game
import ../rules/progress { Progress }
import ../rules/recipes { DishNumber }
import ../rules/solver

with test_tabs

test "the saved picture is a large PNG that's named for its word" {
  set_time_limit(120s)
  tab = open_game()
  solve_first_dish(tab)
  tab.click("Save the picture")

  // The browser encodes the file in real time, and not by the test's clock.
  expect becomes_true(10m, () => not tab.downloads().is_empty())
  [file] = tab.downloads() else panic("there should be one download")
  expect file.name == "soap-words-one.png"
  expect file.body[1..4] == "PNG".bytes
    and file.body.be32(16) == 1800
    and file.body.be32(20) == 2150
}

test "watching again plays the same drops to the same picture" {
  set_time_limit(120s)
  tab = open_game()
  solve_first_dish(tab)
  finished = dye_samples(tab)
  tab.set_reduced_motion(false)
  tab.click("Watch again")
  wait(200ms)
  expect tab.texts(css("#recipe [aria-current=true]")) == ["gnu"]
  expect floats_at(tab, -656, 236) == "a target letter" and dye_samples(tab) != finished
  wait(1500ms)
  expect tab.texts(css("#recipe [aria-current=true]")) == ["duo"]
  tab.set_reduced_motion(true)
  wait(300ms)
  expect dye_samples(tab) == finished and tab.has_text(css("#score"), "3 drops")
}

test "the last of the twelve dishes reveals the whole message" {
  set_time_limit(120s)
  var kept = Progress {}
  for number in 2..=12 {
    dish = recipes.pour(DishNumber(number))
    kept.record(DishNumber(number), game.replay(dish, solver.solve(dish) else []))
  }

  expect kept.whole_message() is none
  tab = open_game()
  tab.store(:local, "progress", json.encode(Progress { ..kept, current: 1 }))
  solve_first_dish(tab)
  expect tab.texts(css("blockquote"))
    == ["One drop will send every little color swirling across this sleeping moon."]
  tab.click("Next dish")
  expect tab.is_visible(css("h2", text: "Dish 13"))
}
