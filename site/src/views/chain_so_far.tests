import json
import test_tabs { BrowserTab, css, role, wait }
import ../player {
  aim, click_milk, floats_at, offered, open_chain, play, prompt_of, score, store_save,
  surface_color, tab_to, to_come,
}
import ../rules/progress { Progress }
import ../rules/samples { all_but_xylophone, long_chain }

with test_tabs

fn links(tab: BrowserTab) -> List<Text> { tab.texts(css("#chain li")) }

test "the panel shows the chain and the letter to come, and offers only words that begin with it" {
  set_time_limit(120s)
  tab = open_chain()
  expect tab.is_visible("Any letter will do for the next word.")
  play(tab, ["grunt"])
  expect floats_at(tab, 183, -168) == "a target letter" and links(tab) == ["grunt"]
  expect tab.texts(css("#next-letter")) == ["The next word must begin with T."]
  expect offered(tab).size > 10 and offered(tab).all(word => word.starts_with("t"))
  play(tab, ["duo"])
  expect prompt_of(tab) == "DUO can't come next. The word must begin with T."
    and score(tab) == "1 drop"
  tab.click("Find words with E")
  expect offered(tab).size > 10
    and offered(tab).all(word => word.starts_with("t") and word.has('e'))
  tab.click("Free play")
  expect tab.count(css("#next-letter")) == 0 and links(tab) == []
}

test "a word that moves nothing counts and is used up, until Undo frees it" {
  set_time_limit(120s)
  tab = open_chain()
  play(tab, ["dad", "dad"])
  expect score(tab) == "1 drop" and prompt_of(tab) == "DAD has been used in this chain."
  tab.type("Soap word", "da")
  expect offered(tab).has("dab") and not offered(tab).has("dad")
  tab.click("Undo")
  expect tab.value("Soap word") == "dad" and links(tab) == []
  click_milk(tab, 0, 0)
  expect links(tab) == ["dad"]
}

test "a chain may have both STAR and STARS, but not STARS twice" {
  set_time_limit(120s)
  tab = open_chain()
  play(tab, ["star", "rings", "stars"])
  expect score(tab) == "3 drops" and to_come(tab) == "S"
  play(tab, ["stars"])
  expect prompt_of(tab) == "STARS has been used in this chain."
  play(tab, ["words"])
  expect prompt_of(tab) == "WORDS can't come next. The word must begin with S."
  play(tab, ["says"])
  expect links(tab) == ["star", "rings", "stars", "says"]
}

test "FIX leads on to three words, to try, by spelling and by pressed letters" {
  set_time_limit(120s)
  tab = open_chain()
  play(tab, ["fix"])
  expect tab.is_visible("Words to try") and offered(tab) == ["xenon", "xylem", "xylophone"]
  tab.click("Find words with N")
  expect offered(tab) == ["xenon", "xylophone"]
  tab.type("Soap word", "X")
  expect offered(tab) == ["xenon", "xylem", "xylophone"]
  tab.click(role(:option, "xenon"))
  click_milk(tab, 700, -300)
  wait(200ms)
  expect floats_at(tab, -34, -113) == "a target letter" and to_come(tab) == "N"
}

test "any letter will do once the words for one have run out" {
  set_time_limit(120s)
  tab = open_chain()
  play(tab, all_but_xylophone)
  expect offered(tab) == ["xylophone"]
  play(tab, ["zip", "xylophone", "equinox"])
  expect tab.is_visible("Any letter will do for the next word.")
  for word in ["fix", "xylophone"] {
    play(tab, [word])
    expect prompt_of(tab) == "{word.upper_ascii()} has been used in this chain."
  }

  tab.type("Soap word", "xy")
  expect prompt_of(tab) == "Every word that begins like that has been used."
  play(tab, ["zip", "bee", "pat"])
  expect links(tab) == all_but_xylophone + ["xylophone", "equinox", "zip", "pat"]
    and to_come(tab) == "T"
}

test "half a word with the wrong first letter isn't called unlisted" {
  set_time_limit(120s)
  tab = open_chain()
  play(tab, ["grunt", "du"])
  expect prompt_of(tab) == "DU can't come next. The word must begin with T." and offered(tab) == []
  tab.type("Soap word", "tq")
  expect prompt_of(tab) == "That isn't in the word list."
}

test "a word that breaks the chain has no arrows, and no mouse, finger or key drops it or another" {
  set_time_limit(120s)
  tab = open_chain(has_touch: true)
  play(tab, ["tot"])

  // The U's arrow would pass through this place.
  tab.type("Soap word", "tutu")
  aim(tab, -109, -407)
  wait(200ms)
  expect surface_color(tab, -109, 220).a == 255
  for word in ["up", "tot"] {
    tab.type("Soap word", word)
    aim(tab, -109, -407)
    wait(200ms)
    expect surface_color(tab, -109, 220).a == 0 and tab.texts(css("#forecast")).join("") == ""
    click_milk(tab, -109, -407)
    tab.tap(css("#dish"))
    tab.press_in("Soap word", "enter")
    for key in ["enter", "space"] { tab.press_in(css("#dish"), key) }
    expect links(tab) == ["tot"] and tab.value("Soap word") == word
  }
}

test "a long chain fits a phone, shows its latest word, and can be reached by keyboard" {
  set_time_limit(120s)
  var kept = Progress {}
  kept.record(1, long_chain(40))
  tab = open_chain()
  tab.resize(each(320, 360), 700)
  store_save(tab, :chain, json.encode(kept))
  wait(300ms)
  expect links(tab) == long_chain(40).words() and not tab.overflows_horizontally(css("html"))
  box = tab.bounding_box(css(".links"))
  expect box.height < 60.0 and box.overlaps(tab.bounding_box(css("#chain li:last-child")))
  tab_to(tab, css(".links"))
}
