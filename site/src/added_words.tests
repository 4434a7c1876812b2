// The forty added words, as a player meets them.
import test_tabs { css, role, wait }
import ./player {
  click_milk, drop, floats_at, load_save, offered, open_chain, open_game, play, prompt_of, score,
  store_save, to_come,
}
import ./rules/old_saves { old_chains }

with test_tabs

test "GNU, YOURS, TREES wins in 3, and still does after a reload" {
  set_time_limit(120s)
  tab = open_game()
  drop(tab, "gnu", 700, -300)
  drop(tab, "yours", 500, 500)
  drop(tab, "trees", -900, 300)
  expect tab.is_visible("Gathered") and score(tab) == "3 drops"
  tab.reload()
  wait(500ms)
  expect tab.texts(css("#recipe li")) == ["gnu", "yours", "trees"] and score(tab) == "3 drops"
}

test "a new word is offered by its spelling, and other endings are still refused" {
  set_time_limit(120s)
  tab = open_game()
  tab.type("Soap word", "DROP")
  expect offered(tab) == ["drop", "drops", "droplet"]
  for word in ["COMPUTER", "COMPUTERS", "WORDING"] {
    drop(tab, word, 0, 0)
    expect score(tab) == "1 drop"
    expect (prompt_of(tab) == "That isn't in the word list.") == (word != "COMPUTER")
  }
}

test "FIX leads on to three words, to try, by spelling and by pressed letters" {
  set_time_limit(120s)
  tab = open_chain()
  play(tab, ["fix"])
  expect tab.is_visible("Words to try") and offered(tab) == ["xenon", "xylem", "xylophone"]
  tab.click("Find words with N")
  expect offered(tab) == ["xenon", "xylophone"]
  tab.type("Soap word", "X")
  expect offered(tab) == ["xenon", "xylem", "xylophone"]
  tab.click(role(:option, "xenon"))
  click_milk(tab, 700, -300)
  wait(200ms)
  expect floats_at(tab, -34, -113) == "a target letter" and to_come(tab) == "N"
}

test "a chain may have both STAR and STARS, but not STARS twice" {
  set_time_limit(120s)
  tab = open_chain()
  play(tab, ["star", "rings", "stars"])
  expect score(tab) == "3 drops" and to_come(tab) == "S"
  play(tab, ["stars"])
  expect prompt_of(tab) == "STARS has been used in this chain."
  play(tab, ["words"])
  expect prompt_of(tab) == "WORDS can't come next. The word must begin with S."
  play(tab, ["says"])
  expect tab.texts(css("#chain li")) == ["star", "rings", "stars", "says"]
}

test "chains that were saved before X had new words are all still there" {
  set_time_limit(120s)
  tab = open_chain()
  load_save(tab, :chain, old_chains.utf8_lossy())
  expect tab.texts(css("#message small"))[..4]
    == ["Dish 1 · 7 drops", "Dish 2 · 8 drops", "Dish 3 · 6 drops", "Dish 4"]
  play(tab, ["things"])
  tab.reload()
  wait(300ms)
  expect tab.texts(css("#chain li")) == ["fix", "xylophone", "equinox", "zip", "pat", "things"]
}

test "a word that Undo takes back from an old chain isn't offered, if it can't be dropped again" {
  set_time_limit(120s)
  tab = open_chain()
  store_save(tab, :chain, old_chains.utf8_lossy())
  for _ in 0..2 { tab.click("Undo") }
  expect prompt_of(tab) == "ZIP can't come next. The word must begin with X." and offered(tab) == []

  // Pressing a letter empties the field, and pressing it again brings back the words to try.
  for _ in 0..2 { tab.click("Find words with N") }
  expect tab.is_visible("Words to try") and offered(tab) == ["xenon", "xylem"]
}
