import test_tabs { css }
import ./ui/hands { open_page }

with test_tabs

test "random steps break nothing" {
  // Each of the 50 steps may reload the page or ask for a hint.
  set_time_limit(180s)

  tab = open_page()
  tab.run_random_steps(50)
  expect tab.count(css(".board .pot")) == 1
}

test "random steps by ear break nothing" {
  // Each of the 50 steps may reload the page.
  set_time_limit(180s)

  tab = hands.open_by_ear()
  tab.click("Together 3")
  tab.click("Check my drum")
  tab.run_random_steps(50)
  expect tab.count(css(".board .pot")) == 1
}
