import random
import test_tabs { BrowserTab, css, role, wait }
import ./player {
  drop, floats_at, offered, open_chain, open_game, prompt_of, score, store_save, surface_color,
}
import ./rules/chain { Way }
import ./rules/old_saves { old_chains }

with test_tabs

test "Enter takes the word that Undo put back to the dish" {
  tab = open_game()
  drop(tab, "guru", 700, -300)
  tab.click("Undo")
  tab.press_in("Soap word", "enter")
  expect tab.value("Soap word") == "guru" and tab.is_focused(css("#dish"))
}

test "Enter never swaps a whole word, however it got into the field" {
  set_time_limit(120s)
  tab = open_game()
  drop(tab, "guru", 700, -300)
  for _ in 0..each(0, 2) { tab.press_in("Soap word", "down") }
  match each("typed", "picked", "hinted", "undone") {
    "typed" => tab.type("Soap word", "car")
    "picked" => tab.click(role(:option, offered(tab)[3]))
    "hinted" => tab.click("Hint")
    else => tab.click("Undo")
  }

  word = tab.value("Soap word")
  tab.press_in("Soap word", "enter")
  expect tab.value("Soap word") == word and tab.is_focused(css("#dish"))
}

test "Enter keeps a hint's word and its cross, though another word was picked before" {
  set_time_limit(120s)
  (way, picked, hinted) = each(("Free play", "ado", "gnu"), ("Word chain", "bag", "unplug"))
  tab = open_game()
  for target in [way, role(:option, picked), "Hint"] { tab.click(target) }
  wait(200ms)
  tab.click("Soap word")
  tab.press("enter")
  wait(200ms)
  expect tab.value("Soap word") == hinted and prompt_of(tab).ends_with("Try it on the cross.")
  expect surface_color(tab, 700, -300).a == 255
  tab.press("enter")
  wait(200ms)
  expect score(tab) == "1 drop" and floats_at(tab, 183, -168) == "a target letter"
}

test "Enter keeps the word that Undo gave back, though another was picked before" {
  set_time_limit(120s)
  tab = open_game()
  drop(tab, "gnu", 700, -300)
  for target in [role(:option, "ace"), "Undo", "Soap word"] { tab.click(target) }
  tab.press("enter")
  expect tab.value("Soap word") == "gnu" and score(tab) == "0 drops"
}

test "a word that Undo takes back from an old chain isn't offered, if it can't be dropped again" {
  set_time_limit(120s)
  tab = open_chain()
  store_save(tab, :chain, old_chains.utf8_lossy())
  for _ in 0..2 { tab.click("Undo") }
  expect prompt_of(tab) == "ZIP can't come next. The word must begin with X." and offered(tab) == []

  // Pressing a letter empties the field, and pressing it again brings back the words to try.
  for _ in 0..2 { tab.click("Find words with N") }
  expect tab.is_visible("Words to try") and offered(tab) == ["xenon", "xylem"]
}

type Choosing = click_word | arrow | arrow_and_enter | type_letter | press_letter | hint | drop_word

fn choose(tab: BrowserTab, step: Choosing, edit rng: random.Rng) {
  word = rng.choice(offered(tab))
  match step {
    :click_word => tab.click(role(:option, word else return))
    :arrow => tab.press_in("Soap word", "down")
    :arrow_and_enter => for key in ["down", "down", "enter"] { tab.press_in("Soap word", key) }
    :type_letter => tab.type("Soap word", (word else return).first_bytes(1))
    :press_letter => tab.click("Find words with G")
    :hint => tab.click("Hint")
    :drop_word => drop(tab, word else return, 0, 0)
  }

  wait(100ms)
}

test "whatever was chosen before, Enter keeps what Hint or Undo gave, and an arrow picks another" {
  set_time_limit(180s)
  seed = each(0..4)
  var rng = random.new(seed)
  tab = open_game()
  tab.click(Way.all[seed % 2].label)
  for _ in 0..12 {
    for _ in 0..=rng.below(4) {
      choose(tab, Choosing.all[rng.below(Choosing.all.size)], edit rng)
    }

    giver = if tab.is_enabled("Undo") and rng.below(2) == 0 { "Undo" } else { "Hint" }
    tab.click(giver)

    // A chain's hint comes while the field has the focus.
    tab.click("Soap word")
    wait(100ms)
    (given, said) = (tab.value("Soap word"), prompt_of(tab))
    expect given != "" and said.ends_with("Try it on the cross.") == (giver == "Hint")
    tab.hover(role(:option, offered(tab)[1]))
    tab.press("enter")
    expect tab.value("Soap word") == given and prompt_of(tab) == said
    expect tab.is_focused(css("#dish"))

    if rng.below(2) == 0 {
      for key in ["down", "enter"] { tab.press_in("Soap word", key) }
      expect tab.value("Soap word") == offered(tab)[1] and offered(tab)[1] != given
    }
  }
}
