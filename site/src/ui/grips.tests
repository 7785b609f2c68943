import test_tabs { BrowserTab, css }
import ./hands { extent, open_page, round_extent }

with test_tabs

type Drag = tug | drawing | sizing
type Interruption = escape | undo | lost_touch

// What a finger is put on, and where it goes there.
fn path_of(kind: Drag) -> (Str, List<(F64, F64)>) {
  match kind {
    :tug => ("#board", [(500.0, 200.0), (600.0, 150.0), (700.0, 100.0), (800.0, 100.0)])
    :drawing => ("#board", [(100.0, 100.0), (900.0, 100.0), (900.0, 900.0), (100.0, 900.0)])
    :sizing => (".size input", [(40.0, 8.0), (80.0, 8.0), (120.0, 8.0), (160.0, 8.0)])
  }
}

fn follow(tab: BrowserTab, target: Str, path: [(F64, F64)]) {
  for (x, y) in path { tab.finger_move(css(target), x, y) }
}

test "any drag that's interrupted leaves no trace, and the next one works" {
  // It makes 18 drags.
  set_time_limit(180s)

  tab = open_page()
  for kind in Drag.all {
    (target, path) = path_of(kind)
    for interruption in Interruption.all {
      if kind == :drawing { tab.click("Draw") }
      tab.finger_down(css(target), path[0].0, path[0].1)
      follow(tab, target, path[1..3])
      if interruption == :lost_touch {
        tab.cancel_touch()
      } else {
        tab.press(if interruption == :escape { "escape" } else { "ctrl+z" })
        follow(tab, target, path[3..])
        tab.finger_up()
      }

      expect extent(tab) == round_extent and tab.is_disabled("Undo")

      tab.finger_down(css(target), path[0].0, path[0].1)
      follow(tab, target, path[1..])
      tab.finger_up()
      expect extent(tab) != round_extent
      tab.click("Undo")
    }
  }
}

test "only a gesture on the board puts the pen down, so it stays in hand after a move of Size" {
  tab = open_page()
  tab.click("Draw")
  tab.type("Size", "500")
  tab.press("left")
  expect tab.value("Size") == "499" and tab.attribute("Draw", "aria-pressed") == "true"
  hands.drag(tab, [(100, 300), (700, 300), (700, 700), (100, 700)])
  expect tab.attribute("Draw", "aria-pressed") == "false"
}
