import test_tabs { css }
import ./game/mysteries { Mystery }
import ./ui/hands { open_page }

with test_tabs

test "on a phone, the page fits, and the gauges are in sight with the board" {
  tab = open_page()
  tab.resize(360, 740)
  tab.click("Mystery VIII")
  expect not tab.overflows_horizontally(css("html"))

  (strip, board) = (tab.bounding_box(css(".gauge-strip")), tab.bounding_box(css("#board")))
  expect strip.y < board.y and board.y + board.height - strip.y < 450.0
  expect tab.count(css(".gauge-strip .bead")) == 6
}

test "on a phone, each mystery's tones end where its card does, at any size of drum" {
  set_time_limit(180s)
  tab = open_page()
  for mystery in Mystery.all {
    tab.click("Mystery {mystery.numeral}")
    for size in ["600", "200"] {
      tab.type("Size", size)
      for width in [320, 360, 375, 390] {
        tab.resize(width, 740)
        expect not tab.overflows_horizontally(css("html"))

        card = tab.bounding_box(css(".mystery"))
        parts = tab.bounding_boxes(css(".tones, .tones *"))
        expect parts.all(part => part.x + part.width <= card.x + card.width)
      }
    }
  }
}

test "random steps break nothing" {
  set_time_limit(180s)
  tab = open_page()
  tab.run_random_steps(50)
  expect tab.count(css(".board .pot")) == 1
}

test "random steps by ear break nothing" {
  set_time_limit(180s)
  tab = hands.open_by_ear()
  tab.click("Together 3")
  tab.click("Check my drum")
  tab.run_random_steps(50)
  expect tab.count(css(".board .pot")) == 1
}
