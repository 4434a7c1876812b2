import test_tabs { BoundingBox, BrowserTab, TestColor, becomes_true, css, wait }
import ../player {
  difference, drop, dye_samples, first_win, open_dish, open_game, plain_milk, play, score,
  score_and_par, store_save,
}
import ../rules/old_saves { old_save }

with test_tabs

// A picture is painted once it's scrolled into view.
fn shelf_picture(tab: BrowserTab) -> List<TestColor> {
  tab.hover(css(".shelf canvas"))
  expect becomes_true(10s, () => tab.color_at(css(".shelf canvas"), 30.0, 30.0).a == 255)
  dye_samples(tab, canvas: ".shelf canvas")
}

test "a solved dish puts its word and its picture on the shelf" {
  set_time_limit(120s)
  tab = open_game()
  expect tab.count(css("#message li")) == 12 and tab.count(css(".shelf canvas")) == 0
  play(tab, first_win)
  expect tab.texts(css("#message .word"))[..3] == ["one", "····", "····"]
  expect tab.texts(css("#message small"))[..2] == ["Dish 1 · 3 drops", "Dish 2"]

  // The two pictures can differ where a sample falls on the edge of a streak.
  tab.hover(css(".shelf canvas"))
  wait(300ms)
  (large, small) = (dye_samples(tab), dye_samples(tab, canvas: ".shelf canvas"))
  expect List.filled_by(36, i => difference(large[i], small[i])).count(it => it < 90) >= 30
  expect small.count(color => difference(color, plain_milk) >= 90) >= 10
}

test "a longer win leaves the shelf as it was, and the shelf opens the best one" {
  set_time_limit(120s)
  tab = open_game()
  play(tab, first_win)
  tab.click("Play again")
  drop(tab, "milk", 0, 0)
  play(tab, first_win)
  expect tab.texts(css("#message small"))[0] == "Dish 1 · 3 drops"
  open_dish(tab, 1)
  wait(500ms)
  expect tab.texts(css("#recipe li")) == ["gnu", "duo", "bee"]
}

test "a shorter win puts its own picture on the shelf" {
  set_time_limit(120s)
  tab = open_game()
  drop(tab, "milk", 0, 0)
  play(tab, first_win)
  longer = shelf_picture(tab)
  tab.click("Play again")
  play(tab, first_win)
  shorter = shelf_picture(tab)
  tab.reload()
  wait(500ms)
  expect shorter != longer and shorter == shelf_picture(tab)
}

test "a dish that's left half done is as it was, and its word isn't carried to another" {
  set_time_limit(120s)
  tab = open_game()
  drop(tab, "gnu", 700, -300)
  tab.click("Hint")
  open_dish(tab, 3)
  wait(500ms)
  expect tab.texts(css("#targets li")) == ["W", "I", "L", "L"] and tab.value("Soap word") == ""
  expect score_and_par(tab) == "0 drops · par 5"
  open_dish(tab, 1)
  wait(500ms)
  expect tab.texts(css(".done")) == ["N", "G"]
}

test "starting one of the extra dishes brings out the next" {
  set_time_limit(120s)
  tab = open_game()
  tab.click(css("#extras button"))
  expect tab.texts(css("#extras small")) == ["Dish 13"]
  drop(tab, "milk", 0, 0)
  expect tab.texts(css("#extras small")) == ["Dish 13", "Dish 14"]
}

test "two tabs don't undo each other's progress" {
  set_time_limit(120s)
  (first, second) = (open_game(), open_game())
  open_dish(second, 2)
  wait(500ms)
  drop(first, "gnu", 700, -300)
  drop(second, "milk", 0, 0)
  drop(first, "duo", 500, 500)
  drop(first, "bee", -900, 300)
  drop(second, "milk", 0, 0)
  expect second.texts(css("#message .word"))[0] == "one"
  open_dish(first, 2)
  wait(500ms)
  expect score(first) == "2 drops"
}

fn middle_of(box: BoundingBox) -> F64 { box.x + box.width / 2.0 }

test "on a phone a win's caption is centered, on one line or else broken before its count" {
  set_time_limit(120s)
  tab = open_game()
  store_save(tab, :free, old_save.utf8_lossy())
  width = each(280, 320, 360)
  tab.resize(width, 700)
  wait(300ms)
  line = tab.bounding_box(css("#extras li:last-child small")).height
  pictures = tab.bounding_boxes(css("#message .milk"))
  counts = tab.bounding_boxes(css("#message .count"))
  expect counts.size == 12
  for i, caption in tab.bounding_boxes(css("#message small")) {
    expect caption.x >= 0.0 and caption.x + caption.width <= F64(width)
    is_broken = caption.height > 1.5 * line
    expect counts[i].height < 1.5 * line and not (is_broken and width == 360)
    expect (middle_of(if is_broken { counts[i] } else { caption }) - middle_of(pictures[i])).abs()
      < 1.0
  }
}
