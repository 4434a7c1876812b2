import test_tabs { css, role, wait }
import ../player {
  click_milk, drop, first_win, floats_at, offered, open_dish, open_game, open_large_game, play,
  prompt_of, score, score_and_par, shows_first_cross, tap_milk,
}

with test_tabs

test "a typed word says what it pushes, whatever its case and spaces" {
  tab = open_game()
  tab.type("Soap word", " Neon ")
  expect prompt_of(tab) == "NEON pushes N twice, E and O. Now choose where to drop it."
  expect offered(tab) == ["neon"] and tab.texts(css(".soap b")) == ["n", "e", "o", "n"]
}

test "half a word, or one that isn't in the list, can't be dropped" {
  tab = open_game()
  drop(tab, "gn", 0, 0)
  expect prompt_of(tab) == "Keep typing, or pick a word."
  drop(tab, "gug", 0, 0)
  expect prompt_of(tab) == "That isn't in the word list." and offered(tab).has("gum")
  expect score(tab) == "0 drops" and floats_at(tab, -74, -235) == "a stray"
  tab.type("Soap word", "?!")
  expect tab.is_visible("No word fits.")
}

test "a listed ending is offered by its spelling, and other endings are refused" {
  set_time_limit(120s)
  tab = open_game()
  tab.type("Soap word", "DROP")
  expect offered(tab) == ["drop", "drops", "droplet"]
  for word in ["COMPUTER", "COMPUTERS", "WORDING"] {
    drop(tab, word, 0, 0)
    expect score(tab) == "1 drop"
    expect (prompt_of(tab) == "That isn't in the word list.") == (word != "COMPUTER")
  }
}

test "Enter completes a word" {
  tab = open_game()
  tab.type("Soap word", "gn")
  tab.press("enter")
  expect tab.value("Soap word") == "gnu"
}

test "pressing letters finds words for them, and the list stays while they're tried" {
  tab = open_game()
  tab.click("Find words with G")
  tab.click("Find words with U")
  expect tab.is_visible("Words that push G and U") and offered(tab)[..2] == ["bug", "guru"]
  tab.click(role(:option, "guru"))
  expect prompt_of(tab).starts_with("GURU pushes G and U twice.") and offered(tab)[0] == "bug"
  tab.click("Find words with G")
  expect tab.is_visible("Words that push U")
}

test "a word is used up by its drop, so a double click drops it once" {
  tab = open_game()
  tab.type("Soap word", "up")
  click_milk(tab, -109, -407)
  click_milk(tab, -109, -407)
  wait(2s)
  expect score(tab) == "1 drop" and tab.value("Soap word") == ""
  expect tab.is_visible("Words to try")
}

test "a click on the milk with no word points to the field" {
  tab = open_game()
  click_milk(tab, 0, 0)
  expect tab.is_focused("Soap word") and tab.count(css(".beckoning")) == 1
  wait(600ms)
  expect tab.count(css(".beckoning")) == 0
}

test "a tap on the milk with no word shakes the field, but brings up no keyboard" {
  set_time_limit(120s)
  tab = open_game(has_touch: true)
  tab.resize(390, 844)
  tap_milk(tab, 0, 0)
  expect tab.count(css(".beckoning")) == 1 and not tab.is_focused("Soap word")
  expect score(tab) == "0 drops"
}

test "picking the hinted word keeps its cross, and picking another loses it for good" {
  set_time_limit(120s)
  tab = open_large_game()
  tab.click("Hint")
  for (word, has_cross) in [("gnu", true), ("bag", false), ("gnu", false)] {
    tab.click(role(:option, word))
    expect tab.value("Soap word") == word and shows_first_cross(tab) == has_cross
  }

  expect prompt_of(tab) == "GNU pushes G, N and U. Now choose where to drop it."
}

test "pressing a letter begins a new search, even when the field holds a hint" {
  set_time_limit(120s)
  tab = open_large_game()
  tab.click("Hint")
  tab.click(css("#strays button", text: "G"))
  expect tab.value("Soap word") == "" and not shows_first_cross(tab)
  expect tab.is_visible("Words that push G") and offered(tab)[..3] == ["bag", "gag", "ago"]
}

test "dish 11 takes its own target" {
  set_time_limit(120s)
  tab = open_game()
  open_dish(tab, 11)
  tab.type("Soap word", "SLEEPINGS")
  expect prompt_of(tab) == "That isn't in the word list."
  drop(tab, "SLEEPING", 0, 0)
  expect score_and_par(tab) == "1 drop · par 8"
  expect floats_at(tab, -8, -849) == "a target letter"
  expect floats_at(tab, -663, -30) == "a target letter"
}

test "no word is offered while a winning drop's letters are still moving" {
  set_time_limit(120s)
  tab = open_game(is_animated: true)
  expect not offered(tab).is_empty()
  play(tab, first_win)
  expect tab.is_visible("Soap word") and offered(tab) == [] and not tab.is_visible("No word fits.")
}
