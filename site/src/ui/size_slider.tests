import test_tabs { BrowserTab, css }
import ../drum/outline { Outline, board_center }
import ../drum/shapes { polygon, rectangle }
import ../drum/shaping
import ../game/mysteries { Mystery, round_drum, round_drum_at }
import ./hands {
  cents_off, drag, extent, hold_key, open_by_ear, open_page, point_at_size, rim, round_extent,
}
import ./saves { open_save }

with test_tabs

fn press_on_size(tab: BrowserTab, key: Str, times: Int = 1) {
  tab.focus("Size")
  for _ in 0..times { tab.press(key) }
}

fn drag_size(tab: BrowserTab, from: Int, to: Int) {
  point_at_size(tab, from)
  tab.pointer_down()
  point_at_size(tab, to)
  tab.pointer_up()
  expect tab.value("Size") == "{to}"
}

fn undo(tab: BrowserTab, times: Int = 1) {
  for _ in 0..times { tab.press("ctrl+z") }
}

fn tones(tab: BrowserTab) -> Text { tab.texts(css(".yours")).join(", ") }

fn is_round(tab: BrowserTab, radius: F64) -> Bool {
  rim(tab).points.all(point => point.distance_to(board_center).is_near(radius, 0.5))
}

test "half the size is an octave higher, and each step can be undone and redone" {
  tab = open_page()
  tab.type("Size", "300")
  expect extent(tab) == [350, 350, 650, 650]
  expect tab.texts(css(".yours"))[0] is "438 Hz" | "439 Hz" | "440 Hz"

  tab.click("Reset")
  expect tab.value("Size") == "600" and tab.is_disabled("Redo")
  tab.click("Undo")
  expect tab.value("Size") == "300"
  tab.click("Undo")
  expect tab.value("Size") == "600" and tab.is_disabled("Undo")
  tab.click("Redo")
  expect tab.value("Size") == "300"
}

test "the slider comes back to the largest size that fits" {
  tab = open_page()
  drag(tab, [(800, 500), (950, 500)])
  drag(tab, [(200, 500), (50, 500)])
  largest = tab.value("Size")
  tab.type("Size", "900")
  expect tab.value("Size") == largest and extent(tab) == [50, 200, 950, 800]
}

test "Escape takes back a drag of the slider, and the rest of that drag does nothing" {
  tab = open_page()
  width = tab.bounding_box("Size").width
  tab.point_at("Size", 0.3 * width, 8.0)
  tab.pointer_down()
  expect extent(tab) != round_extent
  tab.press("escape")
  tab.point_at("Size", 0.2 * width, 8.0)
  tab.pointer_up()
  expect extent(tab) == round_extent and tab.is_disabled("Undo")
  expect tab.value("Size") == "600"
}

test "a touch on the slider that turns into a scroll leaves the drum as it was" {
  tab = open_page()
  tab.finger_down("Size", 40.0, 8.0)
  expect extent(tab) != round_extent
  tab.cancel_touch()
  expect extent(tab) == round_extent and tab.is_disabled("Undo")
}

test "200 presses of Left leave the drum round, and each is a step to undo" {
  // Each press works out the tones.
  set_time_limit(240s)

  tab = open_page()
  press_on_size(tab, "left", times: 200)
  expect is_round(tab, 200.0) and tones(tab) == "329 Hz, 523 Hz, 523 Hz"
  undo(tab)
  expect tab.value("Size") == "401"
}

test "100 short drags leave the drum round" {
  // Each drag works out the tones twice or more.
  set_time_limit(360s)

  tab = open_page()
  for turn in 1..=100 { drag_size(tab, 602 - 2 * turn, 600 - 2 * turn) }
  expect is_round(tab, 200.0) and tones(tab) == "329 Hz, 523 Hz, 523 Hz"
}

test "listening and checking between the presses leave the drum round" {
  // Each of the 200 presses works out the tones.
  set_time_limit(240s)

  tab = open_by_ear()
  for _ in 0..20 {
    press_on_size(tab, "left", times: 10)
    tab.click("Hear yours")
    tab.click("Check my drum")
  }

  expect rim(tab) == round_drum_at(400).outline and is_round(tab, 200.0)
  expect tab.texts(css(".count")) == ["20 checks"]
}

test "the Clover matches again when the keys bring it back to its size" {
  // Each of the 120 presses works out the tones.
  set_time_limit(240s)

  tab = open_save(:clover, Mystery.clover.outline())
  tab.click("Keep shaping")
  expect tab.value("Size") == "620"
  tab.type("Size", "500")
  press_on_size(tab, "right", times: 120)
  expect tab.texts(css(".tally")) == ["5 of 5 in tune"]
  expect tones(tab) == "290 Hz, 371 Hz, 372 Hz, 437 Hz, 523 Hz"
}

test "Size keeps a lobe that was tugged between presses, and the round drum once that's undone" {
  // Each of the 81 presses works out the tones.
  set_time_limit(240s)

  tab = open_page()
  press_on_size(tab, "left", times: 20)
  tab.click("Finger")
  drag(tab, [(790, 500), (830, 500)])
  tugged = rim(tab)
  expect tugged.at(0).x > 820.0
  press_on_size(tab, "right", times: 20)
  expect rim(tab) == shaping.scaled(tugged, tugged.exact_size().round() + 20.0)

  undo(tab, times: 21)
  press_on_size(tab, "right", times: 20)
  expect is_round(tab, 300.0) and tab.value("Size") == "600"
  expect tones(tab) == "220 Hz, 350 Hz, 350 Hz"
}

type Change = reset | closest | hint | key_on_rim | other_tab | other_puzzle

test "after any other change, Size scales the drum that's on the board" {
  // It works out six tones at each press, and may ask for a hint.
  set_time_limit(240s)

  tab = open_page()
  tab.click("Mystery VII")
  drag(tab, [(800, 500), (900, 500)])
  press_on_size(tab, "right", times: 3)
  match Change.all[each(0..6)] {
    :reset => tab.click("Reset")
    :closest => tab.click("Closest")
    :hint => {
      tab.click("Hint")
      tab.click("Do it for me")
    }
    :key_on_rim => tab.press_in("The rim", "up")
    :other_tab => drag(open_page(), [(200, 500), (100, 500)])
    :other_puzzle => tab.click("Mystery II")
  }

  changed = rim(tab)
  press_on_size(tab, "left", times: 3)
  expect rim(tab) == shaping.scaled(changed, changed.exact_size().round() - 3.0)
  press_on_size(tab, "right", times: 3)
  expect rim(tab) == changed
}

test "a held key is one step, so Undo still reaches the drums from before it" {
  // Each of the 111 repeats works out the tones.
  set_time_limit(240s)

  tab = open_page()
  drag(tab, [(800, 500), (900, 500)])
  tugged = rim(tab)
  tab.type("Size", "400")
  hold_key(tab, "right", 111)
  tab.key_up("right")
  expect tab.value("Size") == "511"

  undo(tab)
  expect tab.value("Size") == "400"
  undo(tab)
  expect rim(tab) == tugged
  undo(tab)
  expect rim(tab) == round_drum().outline and tab.is_disabled("Undo")
}

test "the sizes that a held key passes don't count for Closest, and Escape ends what it does" {
  // Each of the 250 repeats works out the tones.
  set_time_limit(240s)

  tab = open_page()
  tab.focus("Size")
  hold_key(tab, "right", 200)
  expect tab.value("Size") == "800" and tab.is_disabled("Closest")
  tab.key_up("right")
  tab.click("Closest")
  expect tab.value("Size") == "600"

  tab.focus("Size")
  hold_key(tab, "right", 50)
  expect tab.value("Size") == "650"
  tab.press("escape")
  for _ in 0..3 { tab.key_repeat("right") }
  expect tab.value("Size") == "600" and rim(tab) == round_drum().outline
  tab.key_up("right")
  expect tab.value("Size") == "600"
  tab.press("right")
  expect tab.value("Size") == "601"
}

test "Size shows a drum that fills the board, moves it by one, and can fill the board again" {
  tab = open_page()
  tab.click("Draw")
  drag(tab, [(50, 50), (950, 50), (950, 950), (50, 950), (50, 60)])
  expect tab.value("Size") == "1015" and tones(tab) == "136 Hz, 214 Hz, 214 Hz"
  (square, before) = (rim(tab), cents_off(tab))

  press_on_size(tab, "left")
  expect tab.value("Size") == "1014" and before.size == 3
  for i, cents in cents_off(tab) { expect (cents - before[i]).abs() <= 3 }

  drag_size(tab, 1014, 600)
  press_on_size(tab, "end")
  expect tab.value("Size") == "1015" and rim(tab) == square
  press_on_size(tab, "right")
  undo(tab)
  expect tab.value("Size") == "600"
}

test "Size shows a very small drum, and moves it by one until it would be refused" {
  tab = open_save(:egg, Outline.circle(92.5))
  expect tab.value("Size") == "185" and tab.texts(css(".yours"))[0] == "708 Hz"
  press_on_size(tab, "right")
  expect tab.value("Size") == "186" and tab.texts(css(".yours"))[0] == "704 Hz"

  press_on_size(tab, "left", times: 8)
  expect tab.value("Size") == "181" and tab.has_text(css(".caption"), "too little skin")
  press_on_size(tab, "right")
  expect tab.value("Size") == "182"
}

// The largest drum, a nearly square one, a thin one, and a whisker that only just holds its knots.
fn odd_drums() -> List<Outline> {
  [
    rectangle(50, 50, 900, 900),
    rectangle(60, 70, 700, 690),
    rectangle(100, 485, 800, 44),
    polygon([(50, 97), (853, 97), (853, 900), (847, 900), (847, 103), (50, 103)]),
  ]
}

fn true_size(tab: BrowserTab) -> Int { rim(tab).exact_size().round().to_int_clamped() }

test "Size shows any drum's true size, an arrow moves it by one, and End fills the board" {
  // It makes 17 presses, on drums that are slow to work out.
  set_time_limit(240s)

  tab = open_save(:egg, odd_drums()[each(0..4)])
  for (key, change, times) in [("left", -1, 6), ("right", 1, 8), ("end", 0, 1), ("left", -1, 2)] {
    for _ in 0..times {
      before = true_size(tab)
      expect tab.value("Size") == "{before}"
      press_on_size(tab, key)
      is_full = rim(tab).square_around().1 == 900.0
      if tab.count(css(".refused")) == 1 {
        expect true_size(tab) == before
      } else if key == "end" {
        expect is_full
      } else {
        expect true_size(tab) == before + change or (key == "right" and is_full)
      }
    }
  }
}

test "Size is right when Undo and Redo go between drums that need different tracks" {
  tab = open_save(:egg, rectangle(50, 50, 900, 900))
  press_on_size(tab, "home")
  press_on_size(tab, "left", times: 2)
  tab.click("Reset")
  expect (tab.attribute("Size", "min"), tab.attribute("Size", "max")) == ("200", "900")
  for size in ["198", "199", "200", "1016"] {
    undo(tab)
    expect tab.value("Size") == size
  }

  for size in ["200", "199", "198", "600"] {
    tab.click("Redo")
    expect tab.value("Size") == size
  }
}

test "the page keys move Size by a tenth of its track, and Home and End go to the track's ends" {
  tab = open_page()
  presses = [
    ("pageup", 670), ("pagedown", 600), ("pagedown", 530), ("home", 200), ("pagedown", 200),
    ("left", 199), ("pagedown", 199), ("end", 900), ("pageup", 900),
  ]

  for (key, size) in presses {
    press_on_size(tab, key)
    expect tab.value("Size") == "{size}"
  }

  for size in [199, 200, 530, 600, 670, 600] {
    tab.click("Undo")
    expect tab.value("Size") == "{size}"
  }

  expect tab.is_disabled("Undo")
}
