import test_tabs { css }
import ./hands { drag, hold, open_page }

with test_tabs

test "the round drum's tones are listed beside the first mystery's" {
  tab = open_page()

  // A circle's second and third tones are 1.59 times its first.
  expect tab.texts(css(".yours")) == ["220 Hz", "350 Hz", "350 Hz"]
  expect tab.texts(css(".wanted")) == ["196 Hz", "293 Hz", "327 Hz"]
  expect tab.texts(css(".verdict")) == ["204 cents high", "306 cents high", "117 cents high"]
  expect tab.texts(css(".tally")) == ["0 of 3 in tune"]
  expect tab.has_text(css(".goal"), "within 40 cents")
}

test "a later mystery lists more tones, and is stricter" {
  tab = open_page()
  tab.click("Mystery VIII")
  expect tab.texts(css(".verdict"))
    == ["491 cents low", "In tune", "301 cents low", "In tune", "84 cents low", "163 cents low"]
  expect tab.texts(css(".tally")) == ["2 of 6 in tune"]
  expect tab.has_text(css(".goal"), "within 15 cents")
}

test "a bead is in its notch if its tone is in tune, and left of it if that's low" {
  tab = open_page()
  tab.click("Mystery VIII")
  notches = tab.bounding_boxes(css(".notch"))
  for i, bead in tab.bounding_boxes(css(".bead")) {
    past_edge = bead.x + bead.width / 2.0 - notches[i].x
    expect if i is 1 | 3 { 0.0 < past_edge < notches[i].width } else { past_edge < 0.0 }

    // The fourth tone is 6 cents high, in a notch that runs from -15 to 15.
    if i == 3 {
      expect (past_edge / notches[i].width).is_near(21.0 / 30.0, 0.02)
    }
  }
}

test "the tones slide during a drag, and come back if the rim does" {
  tab = open_page()
  hold(tab, [(800, 500), (900, 500)])
  [first, second, third] = tab.texts(css(".yours")) else panic("three tones are listed")
  expect first < "220 Hz" and second < third < "350 Hz"
  hands.move_to(tab, 800, 500)
  expect tab.texts(css(".yours")) == ["220 Hz", "350 Hz", "350 Hz"]
}

test "a refused outline changes no tone" {
  tab = open_page()
  drag(tab, [(800, 500), (100, 500)])
  expect tab.texts(css(".yours")) == ["220 Hz", "350 Hz", "350 Hz"]
}
