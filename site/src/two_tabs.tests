// Two tabs play the first dish at random, beside a plain model of what each should show and of what
// should be saved. In the model a game is just its words, and an empty one stands for none.
import json
import random
import test_tabs { BrowserTab, css, wait }
import ./player { drop, open_dish, open_game, play, score, stored_save, way_on }
import ./rules/chain { Way }
import ./rules/progress { Progress }

with test_tabs

// These win the dish, and the second lot form a chain.
table solution(way: Way) -> List<Text> {
  :free  => ["gnu", "duo", "bee"]
  :chain => ["grunt", "tour", "reef"]
}

// These push nothing, so they make wins that are longer, and ties. A chain often refuses them.
table idle_words(way: Way) -> List<Text> {
  :free  => ["zip", "milk"]
  :chain => ["tilt", "radar"]
}

fn headway(game: [Text]) -> Int {
  game.count(word => Way.all.any(way => solution(way).has(word)))
}

fn is_win(game: [Text]) -> Bool { headway(game) == 3 }

type Step = advance | waste(Text) | undo | start_over | hint | open | reload | look | go_back

// A look at the best win outlasts Play again, in case Undo brings that win back.
data Screen { game: List<Text> = [], offer: List<Text> = [], has_looked: Bool = false }

fn Screen.is_looking(self) -> Bool { @has_looked and is_win(@game) }

data Model {
  way: Way = :free,
  screens: List<Screen>,
  attempt: List<Text> = [],
  best: List<Text> = [],
}

// A step that's listed more than once is taken more often.
fn Model.choices(self, who: Int) -> List<Step> {
  screen = @screens[who]
  var steps: List<Step> = [:open, :reload]
  if screen.is_looking() and not @attempt.is_empty() { return steps + List.filled(4, Step.go_back) }
  if not screen.game.is_empty() { steps += List.filled(3, Step.start_over) }
  if is_win(screen.game) { return steps }

  steps += List.filled(8, Step.advance)
  if @way == :free or not screen.game.is_empty() {
    steps += idle_words(@way).map(it => Step.waste(it))
  }

  steps.push(:hint)
  if not @best.is_empty() { steps += List.filled(3, Step.look) }
  if not screen.game.is_empty() { steps.push(:undo) }
  if not screen.offer.is_empty() { steps += List.filled(10, Step.undo) }
  steps
}

fn Model.drop(edit self, who: Int, word: Str) {
  if @way == :chain and @screens[who].game.last() is some(last) {
    if word[0] != last[last.size - 1] or @screens[who].game.has(word) { return }
  }

  game = @screens[who].game + [word]
  for edit screen in @screens { screen.offer = [] }
  @screens[who] = Screen { game }
  @attempt = if is_win(game) { [] } else { game }
  if is_win(game) and (@best.is_empty() or game.size <= @best.size) { @best = game }
}

fn Model.apply(edit self, who: Int, step: Step) {
  screen = copy @screens[who]
  match step {
    :advance => @drop(who, solution(@way)[headway(screen.game)])
    :waste(word) => @drop(who, word)
    :undo if screen.offer.is_empty() => {
      _ = @screens[who].game.pop()
      @attempt = @screens[who].game
    }
    :undo => {
      @screens[who] = Screen { game: screen.offer, has_looked: screen.has_looked }
      if not is_win(screen.offer) { @attempt = screen.offer }
    }
    :start_over => {
      @screens[who] = Screen { offer: screen.game, has_looked: screen.has_looked }
      @attempt = []
    }
    :hint => {}
    :look => @screens[who] = Screen { game: @best, has_looked: true }
    :open | :reload | :go_back => {
      @screens[who] = Screen { game: if @attempt.is_empty() { @best } else { @attempt } }
    }
  }

  if @attempt.is_empty() { return }
  for edit other in @screens {
    if not other.is_looking() { other = Screen { game: @attempt } }
  }
}

fn act(tab: BrowserTab, way: Way, screen: Screen, step: Step) {
  match step {
    :advance => play(tab, [solution(way)[headway(screen.game)]])
    :waste(word) => drop(tab, word, 0, 0)
    :undo => tab.click("Undo")
    :start_over => tab.click(if is_win(screen.game) { "Play again" } else { "Start over" })
    :hint => tab.click("Hint")
    :open => open_dish(tab, 1)
    :reload => tab.reload()
    :look => tab.click("See your best")
    :go_back => tab.click("Back to your attempt")
  }

  wait(100ms)
}

fn Model.expect_shown(self, tab: BrowserTab, screen: Screen) {
  expect score(tab) == screen.game.size.with_noun("drop", "drops")

  // A saved win is always a press away, and so is a saved attempt.
  expect tab.is_visible("See your best") == (not @best.is_empty() and not is_win(screen.game))
  if is_win(screen.game) {
    expect tab.texts(css("#recipe li")) == screen.game
    way_on = if @attempt.is_empty() { "Play again" } else { "Back to your attempt" }
    expect tab.texts(css(".keepsakes button")) == ["Save the picture", "Watch again", way_on]
    return
  }

  if @way == :chain { expect tab.texts(css("#chain li")) == screen.game }
  expect tab.is_disabled("Undo") == (screen.game.is_empty() and screen.offer.is_empty())
  kind = if is_win(screen.offer) { "win" } else { "attempt" }
  sentence = if screen.offer.is_empty() { "" } else { "Undo brings back your {kind}." }
  expect tab.texts(css("#way-back")).join("") == sentence
}

fn Model.expect_saved(self, tab: BrowserTab) {
  kept = json.decode<Progress>(stored_save(tab, @way) else `{}`)
  expect (kept.unfinished.get(1) else []).map(it => it.word) == @attempt
  expect (kept.best.get(1) else []).map(it => it.word) == @best
}

test "whatever two tabs do, each shows its game, and no win or drop is lost" {
  set_time_limit(300s)
  var rng = random.new(each(1..=4))
  tabs = [open_game(), open_game()]
  var model = Model { screens: [Screen {}, Screen {}] }
  for _ in 0..50 {
    who = rng.below(2)
    step = rng.choice(model.choices(who)) else panic("there's always a step")
    act(tabs[who], :free, model.screens[who], step)
    model.apply(who, step)
    for i, tab in tabs { model.expect_shown(tab, model.screens[i]) }
    model.expect_saved(tabs[who])
  }
}

// Each way has a model of its own, which no step in the other way touches. A tab's screen in the
// way that it has left is opened afresh when it comes back.
test "whatever two tabs do in one way, the other's games stay as they were" {
  set_time_limit(300s)
  var rng = random.new(each(1..=3))
  tabs = [open_game(), open_game()]
  var models = Way.all.map(way => Model { way, screens: [Screen {}, Screen {}] })
  var ways = [Way.free, Way.chain], last_chosen = Way.chain
  tabs[1].click("Word chain")
  for _ in 0..50 {
    who = rng.below(2)
    if rng.below(6) == 0 {
      last_chosen = if ways[who] == :free { :chain } else { :free }
      tabs[who].click(last_chosen.label)
      wait(100ms)
      ways[who] = last_chosen
      models[Int(last_chosen)].apply(who, :open)
    } else {
      model = copy models[Int(ways[who])]
      step = rng.choice(model.choices(who)) else panic("there's always a step")
      act(tabs[who], model.way, model.screens[who], step)
      if step == :reload { ways[who] = last_chosen }
      models[Int(ways[who])].apply(who, step)
    }

    for i, tab in tabs {
      shown = models[Int(ways[i])]
      expect way_on(tab) == shown.way.label
      shown.expect_shown(tab, shown.screens[i])
    }

    for each_way in models { each_way.expect_saved(tabs[who]) }
  }
}
