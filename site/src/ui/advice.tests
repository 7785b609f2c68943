import test_tabs { BrowserTab, css }
import ./hands { cents_off, drag, open_page }

with test_tabs

// Where the middle of an element is, in the board's coordinates.
fn place_of(tab: BrowserTab, selector: Str) -> (Int, Int) {
  (board, box) = (tab.bounding_box(css("#board")), tab.bounding_box(css(selector)))
  x = (box.x + box.width / 2.0 - board.x) * 1000.0 / board.width
  y = (box.y + box.height / 2.0 - board.y) * 1000.0 / board.width
  (x.round().to_int_clamped(), y.round().to_int_clamped())
}

test "dragging along a hint's arrow gives the same tones as having it done for you" {
  tab = open_page()

  // The hint has to change the tool, since it's for the palm.
  tab.click("Finger")
  tab.click("Draw")
  tab.click("Hint")
  drag(tab, [place_of(tab, ".arrow .tail"), place_of(tab, ".arrow .tip")])
  by_hand = tab.texts(css(".yours"))
  expect by_hand[0] < "220 Hz" and tab.count(css(".arrow")) == 0

  tab.click("Undo")
  tab.click("Do it for me")
  expect tab.texts(css(".yours")) == by_hand
}

test "a drum that's far too deep is told to shrink, and the hint stays with its mystery" {
  tab = open_page()
  tab.click("Mystery II")
  tab.click("Hint")
  expect tab.has_text(css(".caption"), "make the drum smaller")
  tab.click("Mystery I")
  expect not tab.has_text(css(".caption"), "make the drum smaller")
}

test "a drum that's far too shrill is told to grow, which is one step to undo" {
  tab = open_page()
  tab.type("Size", "300")
  tab.click("Hint")
  expect tab.has_text(css(".caption"), "Your tones are high on the whole, so make the drum larger.")
  tab.click("Do it for me")
  expect tab.value("Size") == "672" and tab.texts(css(".yours")) == ["196 Hz", "313 Hz", "313 Hz"]
  tab.click("Undo")
  expect tab.value("Size") == "300"
}

test "each hint names its own touch, and one may put the worst tone further off" {
  tab = open_page()
  tab.click("Mystery III")
  for (touch, size, worst) in [("palm", 528, 264), ("thumb", 545, 284), ("finger", 529, 241)] {
    tab.click("Hint")
    expect tab.has_text(css(".caption"), "With the {touch},")
    tab.click("Do it for me")
    expect tab.value("Size") == "{size}" and cents_off(tab).max() == worst
  }
}
