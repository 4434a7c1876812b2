// What a player does, for the page tests. Places are in the dish's own units.
import test_tabs { BrowserTab, TestColor, TestFile, becomes_true, css, open_blank_tab, role, wait }
import ./art/reading
import ./rules/chain { Way }
import ./rules/samples { place_for }

// A small window with few frames and no animation keeps the tests quick.
pub fn open_game(is_animated: Bool = false, has_touch: Bool = false) -> BrowserTab {
  tab = open_blank_tab()
  tab.resize(1000, 640)
  tab.set_frame_rate(10)
  tab.set_reduced_motion(not is_animated)
  if has_touch { tab.add_touch_screen() }
  tab.visit("/")
  wait(300ms)
  tab
}

pub fn open_large_game() -> BrowserTab {
  tab = open_game()
  tab.resize(1280, 800)
  tab
}

pub fn pixels(tab: BrowserTab, units: Int) -> F64 {
  F64(units + 1000) * tab.bounding_box(css("#dish")).width / 2000.0
}

pub fn aim(tab: BrowserTab, x: Int, y: Int) {
  tab.point_at(css("#dish"), pixels(tab, x), pixels(tab, y))
}

pub fn click_milk(tab: BrowserTab, x: Int, y: Int) {
  aim(tab, x, y)
  tab.pointer_down()
  tab.pointer_up()
}

pub fn tap_milk(tab: BrowserTab, x: Int, y: Int) {
  tab.finger_down(css("#dish"), pixels(tab, x), pixels(tab, y))
  tab.finger_up()
}

// Whether all of the target is inside a window of this size.
pub fn is_in_view(tab: BrowserTab, target: Str, width: Int, height: Int) -> Bool {
  box = tab.bounding_box(target)
  0.0 <= box.x <= F64(width) - box.width and 0.0 <= box.y <= F64(height) - box.height
}

// Drops a word, and waits for the frame that shows it.
pub fn drop(tab: BrowserTab, word: Str, x: Int, y: Int) {
  tab.type("Soap word", word)
  click_milk(tab, x, y)
  wait(200ms)
}

pub fn surface_color(tab: BrowserTab, x: Int, y: Int) -> TestColor {
  tab.color_at(css("#dish"), pixels(tab, x), pixels(tab, y))
}

// This looks just below the letter's ink, where a bead has its dye's color and a tile is white.
pub fn floats_at(tab: BrowserTab, x: Int, y: Int) -> Str {
  color = surface_color(tab, x, y + 38)
  if color.a < 255 { return "nothing" }
  if min(color.r, min(color.g, color.b)) > 235 { "a stray" } else { "a target letter" }
}

// Waits for a frame, and looks where the first dish's first hint has its cross.
pub fn shows_first_cross(tab: BrowserTab) -> Bool {
  wait(200ms)
  surface_color(tab, 700, -300).a == 255
}

// Reads the letter that floats here. It's white on a bead, and colored on a tile.
pub fn letter_at(tab: BrowserTab, x: Int, y: Int) -> Text {
  if floats_at(tab, x, y) == "nothing" { return "" }

  is_tile = floats_at(tab, x, y) == "a stray"
  (left, top, scale) = (pixels(tab, x), pixels(tab, y), pixels(tab, 1) - pixels(tab, 0))
  reading.capital((across, down) => {
    color = tab.color_at(css("#dish"), left + across * scale, top + down * scale)
    (min(color.r, min(color.g, color.b)) > 175) != is_tile
  })
}

// The dye at each point of a coarse grid.
pub fn dye_samples(tab: BrowserTab, canvas: Str = "#milk") -> List<TestColor> {
  width = tab.bounding_box(css(canvas)).width
  List.filled_by(36, i => {
    tab.color_at(css(canvas), width * F64(i % 6 + 2) / 9.0, width * F64(i / 6 + 2) / 9.0)
  })
}

pub const plain_milk = TestColor { r: 252, g: 248, b: 238, a: 255 }

pub fn difference(a: TestColor, b: TestColor) -> Int {
  (a.r - b.r).abs() + (a.g - b.g).abs() + (a.b - b.b).abs() + (a.a - b.a).abs()
}

// These win the first dish in free play.
pub const first_win: List<Text> = ["gnu", "duo", "bee"]

// Drops each word at its usual place in the first dish.
pub fn play(tab: BrowserTab, texts: [Text]) {
  for text in texts { drop(tab, text, place_for(text).x, place_for(text).y) }
}

pub fn open_chain(has_touch: Bool = false) -> BrowserTab {
  tab = open_game(has_touch: has_touch)
  tab.click("Word chain")
  tab
}

// Presses one of the message's dishes on the shelf.
pub fn open_dish(tab: BrowserTab, number: Int) {
  tab.click(css("#message li:nth-child({number}) button"))
}

// As in "2 drops".
pub fn score(tab: BrowserTab) -> Text { tab.texts(css("#score strong")).join("") }

// As in "2 drops · par 3".
pub fn score_and_par(tab: BrowserTab) -> Text { tab.texts(css("#score")).join("") }

pub fn way_on(tab: BrowserTab) -> Text {
  tab.texts(css(".segmented [aria-pressed=true]")).join(" and ")
}

pub fn offered(tab: BrowserTab) -> List<Text> { tab.texts(role(:option)) }
pub fn prompt_of(tab: BrowserTab) -> Text { tab.texts(css("#prompt")).join("") }

// The letter that the panel says must come next.
pub fn to_come(tab: BrowserTab) -> Text { tab.texts(css("#next-letter strong")).join("") }

pub fn tab_to(tab: BrowserTab, target: Str) {
  for _ in 0..40 {
    if not tab.is_focused(target) { tab.press("tab") }
  }

  expect tab.is_focused(target)
}

// Presses Save the picture, and waits for its one file.
pub fn saved_picture(tab: BrowserTab) -> TestFile {
  count = tab.downloads().size
  tab.click("Save the picture")

  // The browser encodes the file in real time, and not by the test's clock.
  expect becomes_true(10m, () => tab.downloads().size > count)
  expect tab.downloads().size == count + 1
  tab.downloads()[count]
}

// People's games are under these keys, so they're spelled here apart from the page's code.
table storage_key(way: Way) -> Str {
  :free  => "progress"
  :chain => "chain_progress"
}

pub fn stored_save(tab: BrowserTab, way: Way) -> Text? { tab.stored(:local, storage_key(way)) }

// The page takes this for another tab's save.
pub fn store_save(tab: BrowserTab, way: Way, save: Str, is_heard: Bool = true) {
  tab.store(:local, storage_key(way), save, is_heard: is_heard)
}

// Loads the page afresh with this save.
pub fn load_save(tab: BrowserTab, way: Way, save: Str) {
  store_save(tab, way, save)
  tab.reload()
  wait(300ms)
}
