import test_tabs { css, role }
import ../drum/shaping
import ../game/mysteries { Mystery }
import ./hands { drag, extent, hold, match_the_egg, open_page, round_extent }
import ./saves { load_save }

with test_tabs

test "a different shape with the same tones wins, and only then is the mystery shown" {
  tab = open_page()
  expect tab.count(css(".portrait")) == 0
  match_the_egg(tab)
  expect tab.is_visible("It was the Egg")
  expect extent(tab, within: "figure:first-child") == extent(tab)
  expect extent(tab, within: "figure:last-child") == [120, 190, 890, 810]
  expect tab.texts(css("figure:last-child small")) == ["196 · 293 · 327 Hz"]

  tab.click("Next mystery")
  expect tab.count(role(:dialog)) == 0 and tab.texts(css(".mystery h2")) == ["Mystery II"]
  expect extent(tab) == round_extent
  expect tab.is_visible("Mystery I, matched") and tab.count(css(".portrait")) == 1
}

test "a match isn't won until the rim is let go" {
  tab = open_page()
  tab.click("Draw")
  drag(tab, [(150, 200), (790, 200), (790, 770), (150, 770)])
  hold(tab, [(790, 485), (850, 485)])
  expect tab.texts(css(".tally")) == ["3 of 3 in tune"] and tab.count(role(:dialog)) == 0
  tab.pointer_up()
  expect tab.count(role(:dialog)) == 1
}

test "a match that's taken back isn't won" {
  tab = open_page()
  tab.click("Draw")
  drag(tab, [(150, 200), (790, 200), (790, 770), (150, 770)])
  hold(tab, [(790, 485), (850, 485)])
  expect tab.texts(css(".tally")) == ["3 of 3 in tune"]
  tab.press(each("escape", "ctrl+z"))
  tab.pointer_up()
  expect tab.count(role(:dialog)) == 0 and tab.texts(css(".mystery h2")) == ["Mystery I"]
}

// For each tone in turn, a point of a mystery's own rim, and a tug there that puts just that one
// out.
const near_misses: List<(Mystery, Int, F64)> = [
  (:gourd, 16, -40.0), (:gourd, 44, -40.0), (:fish, 28, 25.0),
  (:fish, 56, -40.0), (:fish, 4, 40.0), (:fish, 16, 40.0),
]

test "a mystery isn't won while any one of its tones is out" {
  tab = open_page()
  for tone, (mystery, held, length) in near_misses {
    hidden = mystery.outline()
    load_save(tab, mystery, shaping.tugged(hidden, held, :finger, hidden.outward(held) * length))
    expect tab.texts(css(".tones li:not(.in-tune) small")) == ["{tone + 1}"]
    expect tab.count(role(:dialog)) == 0 and tab.count(css(".board .glazed")) == 0
  }
}

test "the glaze comes and goes with the match, and the dialog comes back only if it's asked for" {
  tab = open_page()
  match_the_egg(tab)
  tab.press("escape")
  expect tab.texts(css(".mystery h2")) == ["Mystery I was the Egg"]
  tab.click("Undo")
  expect tab.count(css(".board .glazed")) == 0
  tab.click("Redo")
  expect tab.count(css(".board .glazed")) == 1 and tab.count(role(:dialog)) == 0
  tab.click("See the two together")
  expect tab.is_visible("It was the Egg")
}

test "the last mystery is shown with its twin, which has another shape and the same tones" {
  tab = open_page()
  tab.click("Mystery VIII")
  tab.click("Draw")
  drag(tab, [
    (50, 50), (50, 350), (650, 950), (648, 648), (950, 650), (650, 350), (348, 352), (350, 50),
  ])
  tones = "292 · 350 · 416 · 466 · 491 · 552 Hz"
  expect tab.texts(css("figure small"))[1..] == [tones, tones]
  expect tab.attribute(css("figure:nth-child(2) .skin"), "points")
    != tab.attribute(css("figure:nth-child(3) .skin"), "points")
  expect tab.texts(css("dialog button")) == ["Hear both", "Keep shaping"]
}
