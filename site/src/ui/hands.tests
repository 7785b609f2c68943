// Steps and questions that several files' page tests use.
import test_tabs { BrowserTab, css, open_blank_tab }
import ../drum/code
import ../drum/outline { Outline }
import ../drum/point { Point }
import ../game/mysteries { round_drum_at }

// The skin is painted at every frame, which is slow without a GPU, so these tabs have few frames.
pub fn open_page(address: Str = "/", browser: Str = "tab") -> BrowserTab {
  tab = open_blank_tab(browser: browser)
  tab.set_frame_rate(4)
  tab.visit(address)
  tab
}

pub fn open_by_ear(address: Str = "/") -> BrowserTab {
  tab = open_page(address)
  tab.click("By ear")
  tab
}

pub fn round_code(size: Int) -> Text { code.encode(round_drum_at(size).outline) }

// The address of a gift that's the round drum at that size.
pub fn round_gift(size: Int) -> Text { "/?drum={round_code(size)}" }

pub fn move_to(tab: BrowserTab, x: Int, y: Int) { tab.point_at(css("#board"), F64(x), F64(y)) }

// Presses at the first place and drags through the rest, without letting go.
pub fn hold(tab: BrowserTab, path: [(Int, Int)]) {
  for i, (x, y) in path {
    move_to(tab, x, y)
    if i == 0 { tab.pointer_down() }
  }
}

pub fn drag(tab: BrowserTab, path: [(Int, Int)]) {
  hold(tab, path)
  tab.pointer_up()
}

// Presses a key and lets it repeat, to act that many times in all, without letting go.
pub fn hold_key(tab: BrowserTab, key: Str, times: Int) {
  tab.key_down(key)
  for _ in 1..times { tab.key_repeat(key) }
}

// Points at that size on the slider's track.
pub fn point_at_size(tab: BrowserTab, size: Int) {
  thumb = 16.0
  travel = tab.bounding_box("Size").width - thumb
  (low, high) = (limit_of_size(tab, "min"), limit_of_size(tab, "max"))
  tab.point_at("Size", thumb / 2.0 + travel * (F64(size) - low) / (high - low), 8.0)
}

fn limit_of_size(tab: BrowserTab, name: Str) -> F64 {
  number_in(tab.attribute("Size", name) else panic("a slider has limits"))
}

// The outline of the drum that's drawn.
pub fn rim(tab: BrowserTab, within: Str = ".board") -> Outline {
  points = tab.attribute(css("{within} polygon.skin"), "points") else panic("a skin has points")
  Outline.through(points.split(' ').list().map(point => {
    (x, some(y)) = point.cut(',') else panic("a point has a comma")
    Point(number_in(x), number_in(y))
  }))
}

fn number_in(text: Str) -> F64 { text.to_float() else panic("it's a number") }

// The extent of the round drum that each puzzle starts with.
pub const round_extent: List<Int> = [200, 200, 800, 800]

// The left, top, right and bottom of the drum that's drawn, to the nearest ten.
pub fn extent(tab: BrowserTab, within: Str = ".board") -> List<Int> {
  (low, high) = rim(tab, within: within).bounds()
  [low.x, low.y, high.x, high.y].map(edge => (edge / 10.0).round().to_int_clamped() * 10)
}

// How far off each tone is, high or low, leaving out those that are in tune.
pub fn cents_off(tab: BrowserTab) -> List<Int> {
  tab.texts(css(".verdict")).filter_map(verdict => verdict.cut(' ').0.to_int())
}

// By the formula for a rectangle, this one has 196, 292 and 327 Hz, and the Egg has much the same.
pub fn match_the_egg(tab: BrowserTab) {
  tab.click("Draw")
  drag(tab, [(150, 200), (840, 200), (840, 770), (150, 770)])
}
