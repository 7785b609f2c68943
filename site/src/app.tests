import test_tabs { css }
import ./ui/hands { open_page }

with test_tabs

test "random steps break nothing" {
  // Each of the 50 steps may reload the page or ask for a hint.
  set_time_limit(180s)

  tab = open_page()
  tab.run_random_steps(50)
  expect tab.count(css(".board .pot")) == 1
}

test "random steps by ear break nothing" {
  // Each of the 50 steps may reload the page.
  set_time_limit(180s)

  tab = hands.open_by_ear()
  tab.click("Together 3")
  tab.click("Check my drum")
  tab.run_random_steps(50)
  expect tab.count(css(".board .pot")) == 1
}

test "README.md's example matches Mystery I" {
  tab = open_page()
  tab.click("Hint")
  expect tab.count(css(".arrow")) == 1
  tab.click("Do it for me")
  expect tab.texts(css(".yours")) == ["202 Hz", "302 Hz", "338 Hz"]
  tab.click("Hint")
  expect tab.has_text(css(".caption"), "make the drum larger")
  tab.click("Do it for me")
  expect tab.is_visible("It was the Egg")
}
