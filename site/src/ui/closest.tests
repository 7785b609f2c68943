// The page's Closest button.
import test_tabs { BrowserTab, css, role }
import ../drum/code
import ../drum/shaping
import ../game/mysteries { round_drum }
import ./hands { hold, open_by_ear, open_page, round_gift }

with test_tabs

fn set_sizes(tab: BrowserTab, sizes: [Int]) {
  for size in sizes { tab.type("Size", "{size}") }
}

fn size_after(tab: BrowserTab, button: Str) -> Text {
  tab.click(button)
  tab.value("Size")
}

fn round_code(size: Int) -> Text {
  code.encode(shaping.resized(round_drum().outline, F64(size)))
}

test "Closest brings back the closest drum, as one step to undo" {
  set_time_limit(120s)
  tab = open_page()
  expect tab.is_disabled("Closest")
  set_sizes(tab, [680])
  expect tab.is_disabled("Closest")
  set_sizes(tab, [400])
  expect size_after(tab, "Closest") == "680" and tab.is_disabled("Closest")
  expect tab.texts(css(".yours")) == ["194 Hz", "309 Hz", "309 Hz"]
  expect size_after(tab, "Undo") == "400" and size_after(tab, "Redo") == "680"
}

test "the worst tone decides, and not how many are in tune" {
  set_time_limit(120s)
  tab = open_page()
  set_sizes(tab, [640])
  expect tab.count(css(".tones li.in-tune")) == 1
  set_sizes(tab, [658])
  expect tab.count(css(".tones li.in-tune")) == 0
  tab.click("Reset")
  expect size_after(tab, "Closest") == "658"
}

// Takes hold of the slider at the first size and drags it through the rest, without letting go.
fn slide_through(tab: BrowserTab, sizes: [Int]) {
  thumb = 16.0
  travel = tab.bounding_box("Size").width - thumb
  for i, size in sizes {
    tab.point_at("Size", thumb / 2.0 + travel * F64(size - 200) / 700.0, 8.0)
    if i == 0 { tab.pointer_down() }
    expect tab.value("Size") == "{size}" and tab.is_disabled("Closest")
  }
}

test "a drum that's only passed through, or is taken back, doesn't count" {
  set_time_limit(120s)
  tab = open_page()
  slide_through(tab, [640, 680, 740, 800])
  tab.pointer_up()
  expect size_after(tab, "Closest") == "600"

  slide_through(tab, [680])
  tab.press("escape")
  tab.pointer_up()
  expect tab.value("Size") == "600" and tab.is_disabled("Closest")
}

test "there's no Closest during a tug or a drawing, and a refused outline doesn't count" {
  set_time_limit(120s)
  tab = open_page()
  set_sizes(tab, [400])
  hold(tab, [(700, 500), (650, 500)])
  expect tab.is_disabled("Closest")
  tab.pointer_up()

  // This would be close to the Egg, but for the loop at its corner.
  tab.click("Draw")
  hold(tab, [(150, 200), (840, 200), (840, 900), (940, 900), (940, 770), (150, 770)])
  expect tab.is_disabled("Closest")
  tab.pointer_up()
  expect tab.has_text(css(".caption"), "Refused")
  expect size_after(tab, "Closest") == "600" and tab.count(css(".refused")) == 0
}

test "the closest drum outlasts Undo, a change of puzzle and a reload, and is saved when it's back" {
  set_time_limit(120s)
  tab = open_page()
  set_sizes(tab, [680])
  tab.click("Undo")
  set_sizes(tab, [400])
  tab.click("Mystery II")
  expect tab.is_disabled("Closest")
  tab.click("Mystery I")
  tab.reload()
  expect tab.value("Size") == "400" and size_after(tab, "Closest") == "680"
  tab.reload()
  expect tab.value("Size") == "680"
}

test "a drum that's just as close has no Closest, and doesn't replace the earlier one" {
  set_time_limit(120s)
  tab = open_page(round_gift(500))
  set_sizes(tab, [520])
  tab.click("Reset")
  set_sizes(tab, [481])
  expect tab.is_disabled("Closest")
  set_sizes(tab, [400])
  expect size_after(tab, "Closest") == "520"
}

test "a drum that matched comes back with its glaze, and no second unveiling" {
  set_time_limit(120s)
  tab = open_page(round_gift(500))
  set_sizes(tab, [505])
  tab.click("Keep shaping")
  tab.click("Reset")
  tab.reload()
  expect size_after(tab, "Closest") == "505"
  expect tab.count(css(".board .glazed")) == 1 and tab.count(role(:dialog)) == 0
}

test "a closer drum from another tab counts too" {
  set_time_limit(120s)
  tabs = [open_page(), open_page()]
  set_sizes(tabs[0], [680, 400])
  set_sizes(tabs[1], [640])
  expect size_after(tabs[each(0, 1)], "Closest") == "680"
  expect tabs.all(tab => tab.value("Size") == "680" and tab.is_disabled("Closest"))
}

test "in a save from before there was a closest drum, the saved drum is the closest so far" {
  set_time_limit(120s)
  (saved, worse) = each((680, 600), (400, 300))
  tab = open_page()
  progress = `{"solved":[],"drums":{"egg":"DRUM"},"latest":"egg"}`
  tab.store(:local, "progress", progress.replace("DRUM", round_code(saved)), is_heard: false)
  tab.store(:local, "closest", none, is_heard: false)
  tab.reload()
  expect tab.value("Size") == "{saved}" and tab.is_disabled("Closest")
  if worse == 600 { tab.click("Reset") } else { set_sizes(tab, [worse]) }
  expect size_after(tab, "Closest") == "{saved}"
}

test "Closest works from the keyboard, and keeps its place for the keys" {
  set_time_limit(120s)
  tab = open_page()
  set_sizes(tab, [680, 400])
  tab.focus("Reset")
  tab.press("tab")
  tab.press(each("enter", "space"))
  expect tab.value("Size") == "680" and tab.is_focused(css("#steps"))
  tab.press("ctrl+z")
  expect tab.value("Size") == "400"
}

test "by ear, Closest is unavailable until the win, and then drums from before it count" {
  set_time_limit(180s)
  tab = open_page(round_gift(500))
  set_sizes(tab, [500])
  tab.click("Keep shaping")
  tab.click("By ear")
  for size in [520, 400, 498, 505] {
    set_sizes(tab, [size])
    expect tab.is_disabled("Closest") and tab.attribute("Closest", "title") is not none
  }

  tab.click("Check my drum")
  tab.click("Keep shaping")
  tab.reload()
  expect size_after(tab, "Closest") == "498" and tab.attribute("Closest", "title") is none

  // That drum hasn't been checked, so it has no glaze.
  expect tab.count(css(".board .glazed")) == 0 and tab.texts(css(".count")) == ["1 check"]
}

test "a drum that was made by ear isn't the closest in ordinary play" {
  set_time_limit(120s)
  tab = open_by_ear()
  set_sizes(tab, [680])
  tab.click("By ear")
  expect tab.is_disabled("Closest")
  set_sizes(tab, [400])
  expect size_after(tab, "Closest") == "600" and size_after(tab, "By ear") == "680"
}
