import test_tabs { css }
import ./ui/hands { open_page }

with test_tabs

test "on a phone, the page fits, and the gauges are in sight with the board" {
  tab = open_page()
  tab.resize(360, 740)
  tab.click("Mystery VIII")
  expect not tab.overflows_horizontally(css("html"))

  (strip, board) = (tab.bounding_box(css(".gauge-strip")), tab.bounding_box(css("#board")))
  expect strip.y < board.y and board.y + board.height - strip.y < 450.0
  expect tab.count(css(".gauge-strip .bead")) == 6
}

test "random steps break nothing" {
  set_time_limit(180s)
  tab = open_page()
  tab.run_random_steps(50)
  expect tab.count(css(".board .pot")) == 1
}
