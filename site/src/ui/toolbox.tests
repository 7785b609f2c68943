import test_tabs { css }
import ../drum/shapes { figure_of_eight }
import ./hands { drag, extent, hold, open_page, round_extent }

with test_tabs

test "a finger moves less of the rim than a palm" {
  tab = open_page()
  tab.click("Finger")
  drag(tab, [(800, 500), (900, 500)])
  [by_finger, ..] = tab.texts(css(".yours")) else panic("tones are listed")
  tab.click("Undo")
  tab.click("Palm")
  drag(tab, [(800, 500), (900, 500)])
  expect tab.texts(css(".yours"))[0] < by_finger < "220 Hz"
}

test "a drawn outline is closed and becomes the drum, which can then be tugged" {
  tab = open_page()
  tab.click("Draw")
  hold(tab, [(100, 300), (700, 300), (700, 700), (100, 700)])
  expect tab.count(css(".stroke")) == 1
  tab.pointer_up()
  expect extent(tab) == [100, 300, 700, 700] and tab.count(css(".stroke")) == 0

  // These come from the formula for a rectangle of 24 cells by 16.
  expect tab.texts(css(".yours")) == ["259 Hz", "359 Hz", "452 Hz"]

  drag(tab, [(700, 500), (800, 500)])
  expect extent(tab) == [100, 300, 800, 700]
}

test "a figure of eight and a dot are refused, and the pen stays in hand" {
  tab = open_page()
  tab.click("Draw")
  drag(tab, figure_of_eight)
  expect tab.has_text(css(".caption"), "more than one patch of skin")
  drag(tab, [(500, 500)])
  expect tab.has_text(css(".caption"), "too little skin")
  expect extent(tab) == round_extent and tab.is_disabled("Undo")
}

test "a drawing whose rim is too long is refused, and leaves nothing to undo" {
  tab = open_page()
  tab.click("Draw")
  zigzag = List.filled_by(14, i => (100 + 60 * i, if i % 2 == 0 { 100 } else { 850 }))
  drag(tab, zigzag + [(940, 940), (60, 940), (60, 100)])
  expect tab.texts(css(".caption")) == ["Refused: there isn't enough clay for a rim that long."]
  expect extent(tab) == round_extent and tab.value("Size") == "600"
  expect tab.is_disabled("Undo")
}

test "a plain triangle is accepted and kept, though a corner holds a scrap" {
  tab = open_page()
  tab.click("Mystery IV")
  tab.click("Draw")
  drag(tab, [(510, 890), (170, 520), (630, 130), (510, 890)])
  expect tab.count(css(".refused, .cut-off")) == 0
  tones = tab.texts(css(".yours"))
  expect tones == ["349 Hz", "492 Hz", "561 Hz", "636 Hz"]

  tab.reload()
  expect tab.texts(css(".yours")) == tones
}

test "two rooms with a thin waist are refused, with red dots in one of them" {
  tab = open_page()
  tab.click("Draw")
  drag(tab, [
    (100, 300), (400, 300), (400, 505), (600, 505), (600, 300), (900, 300), (900, 700),
    (600, 700), (600, 520), (400, 520), (400, 700), (100, 700), (100, 300),
  ])
  expect tab.has_text(css(".caption"), "the red dots are a separate patch")
  expect extent(tab) == round_extent

  (board, dots) = (tab.bounding_box(css("#board")), tab.bounding_boxes(css(".cut-off")))
  on_left = dots.count(dot => dot.x < board.x + board.width / 2.0)
  expect on_left == 0 or on_left == dots.size

  // A room has 11 knots by 15, and four more where the pen has rounded off its doorway.
  expect dots.size == 11 * 15 + 4
}
