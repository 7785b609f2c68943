import test_tabs { BrowserTab, css }
import ./hands { drag, extent, hold, open_page, round_extent }

with test_tabs

test "the rim follows a drag, and stops following when it's let go" {
  tab = open_page()
  expect extent(tab) == round_extent
  drag(tab, [(800, 500), (900, 500)])
  hands.move_to(tab, 930, 500)
  expect extent(tab) == [200, 200, 900, 800]
}

test "a drag that starts away from the rim changes nothing" {
  tab = open_page()
  drag(tab, [(500, 500), (900, 500)])
  drag(tab, [(60, 60), (300, 300)])
  expect extent(tab) == round_extent
}

test "pushing the rim through the far side is refused" {
  tab = open_page()
  drag(tab, [(800, 500), (100, 500)])
  expect tab.has_text(css(".caption"), "more than one patch of skin")
  expect tab.count(css(".refused")) == 1
  expect extent(tab) == round_extent

  drag(tab, [(800, 500), (850, 500)])
  expect tab.count(css(".refused")) == 0
}

test "pinching the drum in two is refused, and the part that's cut off is marked" {
  tab = open_page()
  tab.click("Thumb")
  hold(tab, [(800, 500), (212, 500)])
  expect tab.has_text(css(".caption"), "the red dots are a separate patch")
  expect tab.count(css(".cut-off")) > 50
}

test "a second finger is ignored, and an interrupted touch is taken back" {
  tab = open_page()
  tab.finger_down(css("#board"), 800.0, 500.0)
  tab.finger_down(css("#board"), 200.0, 500.0, finger: 2)
  tab.finger_move(css("#board"), 100.0, 500.0, finger: 2)
  tab.finger_up(finger: 2)
  tab.finger_move(css("#board"), 900.0, 500.0)
  expect extent(tab) == [200, 200, 900, 800]

  tab.cancel_touch()
  expect extent(tab) == round_extent
}

test "Escape takes back a drag, and the rest of that drag does nothing" {
  tab = open_page()
  hold(tab, [(800, 500), (900, 500)])
  tab.press("escape")
  hands.move_to(tab, 930, 500)
  tab.pointer_up()
  expect extent(tab) == round_extent and tab.is_disabled("Undo")
}

test "the keys can pull the rim, walk along it, push it, undo and redo" {
  tab = open_page()
  tab.focus("The rim")
  tab.press("up")
  tab.press("up")
  expect extent(tab) == [200, 200, 820, 800]
  tab.press("down")
  expect extent(tab) == [200, 200, 810, 800]
  tab.press("ctrl+z")
  expect extent(tab) == [200, 200, 820, 800]
  tab.press("ctrl+shift+z")
  expect extent(tab) == [200, 200, 810, 800]

  // Four points are 12 degrees, whose sine is 0.208.
  tab.press("right")
  expect tab.attribute(css(".hand"), "cy") == "562.25"
}

fn press_keys(tab: BrowserTab, presses: [(Str, Int)]) {
  for (key, times) in presses {
    for _ in 0..times { tab.press(key) }
  }
}

test "a loop can be drawn with the keys alone" {
  tab = open_page()
  tab.press_in("Draw", "enter")
  tab.focus("The rim")
  press_keys(tab, [("space", 1), ("right", 8), ("space", 1), ("down", 12), ("space", 1)])
  press_keys(tab, [("left", 8), ("enter", 1)])
  expect extent(tab) == [500, 500, 700, 800]
}

// Walks from the middle of the board through places that are nodes of the grid.
fn draw_by_keys(tab: BrowserTab, corners: [(Int, Int)]) {
  tab.focus("The rim")
  var last = (500, 500)
  for (x, y) in corners {
    press_keys(tab, [
      (if x > last.0 { "right" } else { "left" }, (x - last.0).abs() / 25),
      (if y > last.1 { "down" } else { "up" }, (y - last.1).abs() / 25),
      ("space", 1),
    ])
    last = (x, y)
  }

  tab.press("enter")
}

const figures: List<List<(Int, Int)>> = [
  [(500, 400), (650, 650), (325, 625)],
  [(400, 400), (600, 600), (600, 400), (400, 600)],
  [(500, 500)],
]

test "the keys get the same drum or refusal as the mouse, through the same corners" {
  // It walks to each corner by dozens of presses.
  set_time_limit(180s)

  corners = figures[each(0..3)]
  (by_mouse, by_keys) = (open_page(), open_page(browser: "keys"))
  by_mouse.click("Draw")
  drag(by_mouse, corners)
  by_keys.press_in("Draw", "enter")
  draw_by_keys(by_keys, corners)
  expect by_keys.texts(css(".yours, .caption")) == by_mouse.texts(css(".yours, .caption"))
  expect extent(by_keys) == extent(by_mouse)
}

test "a drawing that the keys began can be taken back, or finished with the mouse" {
  tab = open_page()
  tab.press_in("Draw", "enter")
  tab.focus("The rim")
  press_keys(tab, [("space", 1), ("up", 4), ("escape", 1)])
  expect tab.count(css(".stroke")) == 0

  tab.press("space")
  drag(tab, [(900, 400), (900, 800), (500, 800)])
  expect extent(tab) == [500, 400, 900, 800]
}
