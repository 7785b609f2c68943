// The page's Closest button.
import random
import test_tabs { BrowserTab, css, role }
import ../game/mysteries { round_drum_at }
import ./hands { cents_off, hold, open_by_ear, open_page, point_at_size, round_code, round_gift }
import ./saves { closest_save, load_save }

with test_tabs

fn set_sizes(tab: BrowserTab, sizes: [Int]) {
  for size in sizes { tab.type("Size", "{size}") }
}

fn size_after(tab: BrowserTab, button: Str) -> Text {
  tab.click(button)
  tab.value("Size")
}

test "Closest brings back the closest drum, as one step to undo" {
  tab = open_page()
  expect tab.is_disabled("Closest")
  set_sizes(tab, [680])
  expect tab.is_disabled("Closest")
  set_sizes(tab, [400])
  expect size_after(tab, "Closest") == "680" and tab.is_disabled("Closest")
  expect tab.texts(css(".yours")) == ["194 Hz", "309 Hz", "309 Hz"]
  expect size_after(tab, "Undo") == "400" and size_after(tab, "Redo") == "680"
}

test "the worst tone decides, and not how many are in tune" {
  tab = open_page()
  set_sizes(tab, [640])
  expect tab.count(css(".tones li.in-tune")) == 1
  set_sizes(tab, [658])
  expect tab.count(css(".tones li.in-tune")) == 0
  tab.click("Reset")
  expect size_after(tab, "Closest") == "658"
}

// Takes hold of the slider at the first size and drags it through the rest, without letting go.
fn slide_through(tab: BrowserTab, sizes: [Int]) {
  for i, size in sizes {
    point_at_size(tab, size)
    if i == 0 { tab.pointer_down() }
    expect tab.value("Size") == "{size}" and tab.is_disabled("Closest")
  }
}

test "a drum that's only passed through, or is taken back, doesn't count" {
  tab = open_page()
  slide_through(tab, [640, 680, 740, 800])
  tab.pointer_up()
  expect size_after(tab, "Closest") == "600"

  slide_through(tab, [680])
  tab.press("escape")
  tab.pointer_up()
  expect tab.value("Size") == "600" and tab.is_disabled("Closest")
}

test "there's no Closest during a tug or a drawing, and a refused outline doesn't count" {
  tab = open_page()
  set_sizes(tab, [400])
  hold(tab, [(700, 500), (650, 500)])
  expect tab.is_disabled("Closest")
  tab.pointer_up()

  // This would be close to the Egg, but for the loop at its corner.
  tab.click("Draw")
  hold(tab, [(150, 200), (840, 200), (840, 900), (940, 900), (940, 770), (150, 770)])
  expect tab.is_disabled("Closest")
  tab.pointer_up()
  expect tab.has_text(css(".caption"), "Refused")
  expect size_after(tab, "Closest") == "600" and tab.count(css(".refused")) == 0
}

test "the closest drum outlasts Undo, a change of puzzle and a reload, and is saved when it's back" {
  tab = open_page()
  set_sizes(tab, [680])
  tab.click("Undo")
  set_sizes(tab, [400])
  tab.click("Mystery II")
  expect tab.is_disabled("Closest")
  tab.click("Mystery I")
  tab.reload()
  expect tab.value("Size") == "400" and size_after(tab, "Closest") == "680"
  tab.reload()
  expect tab.value("Size") == "680"
}

test "a drum that's just as close has no Closest, and doesn't replace the earlier one" {
  tab = open_page(round_gift(500))
  set_sizes(tab, [520])
  tab.click("Reset")
  set_sizes(tab, [481])
  expect tab.is_disabled("Closest")
  set_sizes(tab, [400])
  expect size_after(tab, "Closest") == "520"
}

test "a drum that matched comes back with its glaze, and no second unveiling" {
  tab = open_page(round_gift(500))
  set_sizes(tab, [505])
  tab.click("Keep shaping")
  tab.click("Reset")
  tab.reload()
  expect size_after(tab, "Closest") == "505"
  expect tab.count(css(".board .glazed")) == 1 and tab.count(role(:dialog)) == 0
}

test "a closer drum from another tab counts too" {
  tabs = [open_page(), open_page()]
  set_sizes(tabs[0], [680, 400])
  set_sizes(tabs[1], [640])
  expect size_after(tabs[each(0, 1)], "Closest") == "680"
  expect tabs.all(tab => tab.value("Size") == "680" and tab.is_disabled("Closest"))
}

test "in a save from before there was a closest drum, the saved drum is the closest so far" {
  (saved, worse) = each((680, 600), (400, 300))
  tab = open_page()
  tab.store(:local, "closest", none, is_heard: false)
  load_save(tab, :egg, round_drum_at(saved).outline)
  expect tab.value("Size") == "{saved}" and tab.is_disabled("Closest")
  if worse == 600 { tab.click("Reset") } else { set_sizes(tab, [worse]) }
  expect size_after(tab, "Closest") == "{saved}"
}

test "Closest works from the keyboard, and keeps its place for the keys" {
  tab = open_page()
  set_sizes(tab, [680, 400])
  tab.focus("Reset")
  tab.press("tab")
  tab.press(each("enter", "space"))
  expect tab.value("Size") == "680" and tab.is_focused(css("#steps"))
  tab.press("ctrl+z")
  expect tab.value("Size") == "400"
}

test "by ear, Closest is unavailable until the win, and then drums from before it count" {
  tab = open_page(round_gift(500))
  set_sizes(tab, [500])
  tab.click("Keep shaping")
  tab.click("By ear")
  for size in [520, 400, 498, 505] {
    set_sizes(tab, [size])
    expect tab.is_disabled("Closest") and tab.attribute("Closest", "title") is not none
  }

  tab.click("Check my drum")
  tab.click("Keep shaping")
  tab.reload()
  expect size_after(tab, "Closest") == "498" and tab.attribute("Closest", "title") is none

  // That drum hasn't been checked, so it has no glaze.
  expect tab.count(css(".board .glazed")) == 0 and tab.texts(css(".count")) == ["1 check"]
}

test "a drum that was made by ear isn't the closest in ordinary play" {
  tab = open_by_ear()
  set_sizes(tab, [680])
  tab.click("By ear")
  expect tab.is_disabled("Closest")
  set_sizes(tab, [400])
  expect size_after(tab, "Closest") == "600" and size_after(tab, "By ear") == "680"
}

test "if the closest drum can't be read, it starts again from the drum on the board" {
  (damaged, is_heard) = each((closest_save([("egg", "AAAA")]), true), ("not a save", false))
  tab = open_page()
  set_sizes(tab, [680, 400])
  tab.store(:local, "closest", damaged, is_heard: is_heard)
  if not is_heard { tab.reload() }
  expect tab.value("Size") == "400" and tab.is_disabled("Closest")
  set_sizes(tab, [300])
  expect size_after(tab, "Closest") == "400"
}

test "a tab that has missed another's closer drum doesn't save over it" {
  tab = open_page()
  missed = closest_save([("egg", round_code(680))])
  tab.store(:local, "closest", missed, is_heard: false)
  set_sizes(tab, [640])
  expect tab.stored(:local, "closest") == missed and size_after(tab, "Closest") == "680"
}

test "a closest drum that couldn't be saved still comes back, and is saved once there's room" {
  tab = open_page()
  tab.set_storage_full(true)
  set_sizes(tab, [680, 400])
  expect size_after(tab, "Closest") == "680" and size_after(tab, "Undo") == "400"

  tab.set_storage_full(false)
  set_sizes(tab, [500])
  tab.reload()
  expect size_after(tab, "Closest") == "680"
}

test "by ear, a closest drum that couldn't be saved is saved once there's room" {
  tab = open_by_ear(round_gift(500))
  tab.set_storage_full(true)
  set_sizes(tab, [498])
  tab.set_storage_full(false)
  set_sizes(tab, [505])
  tab.reload()
  tab.click("Check my drum")
  tab.click("Keep shaping")
  expect size_after(tab, "Closest") == "498"
}

test "ordinary work that there was no room for is saved with the next work by ear" {
  tab = open_page()
  tab.set_storage_full(true)
  set_sizes(tab, [680, 400])
  tab.set_storage_full(false)
  tab.click("By ear")
  set_sizes(tab, [500])
  tab.reload()
  expect tab.is_checked("By ear") and tab.value("Size") == "500"
  expect size_after(tab, "By ear") == "400" and size_after(tab, "Closest") == "680"
}

test "only ordinary play says that a closest drum couldn't be saved" {
  is_by_ear = each(false, true)
  tab = if is_by_ear { open_by_ear() } else { open_page() }
  tab.set_storage_full(true)
  tab.visit(round_gift(500))
  expect tab.screen().contains("couldn't be saved") == not is_by_ear
}

// `cents` is how far off the worst tone is.
data Seen { cents: Int, rim: Text?, tones: List<Text> }

fn seen_in(tab: BrowserTab) -> Seen {
  Seen {
    cents: cents_off(tab).max() else panic("a tone is out of tune"),
    rim: tab.attribute(css(".board polygon.skin"), "points"),
    tones: tab.texts(css(".yours")),
  }
}

// The model is each mystery's first drum with the least cents, as the page drew and listed it.
test "tabs that take turns at random always bring back each mystery's closest drum" {
  // Two tabs work out the tones at each of 30 turns.
  set_time_limit(240s)

  tabs = [open_page(), open_page()]
  var rng = random.new(2), best = Map<Text, Seen>(), presses = 0
  best["Mystery I"] = seen_in(tabs[0])
  for _ in 0..30 {
    tab = tabs[rng.below(2)]
    mystery = tab.texts(css(".mystery h2"))[0]
    match rng.below(8) {
      0 => tab.reload()
      1 => tab.click(if mystery == "Mystery I" { "Mystery II" } else { "Mystery I" })
      2 => tab.press("ctrl+z")
      3 | 4 if tab.is_enabled("Closest") => {
        tab.click("Closest")
        expect best.get(mystery) == seen_in(tab)
        presses += 1
      }
      else => set_sizes(tab, [300 + rng.below(500)])
    }

    for each_tab in tabs {
      shown = seen_in(each_tab)
      edit closest = best.get_or_insert(each_tab.texts(css(".mystery h2"))[0], shown)
      if shown.cents < closest.cents { closest = shown }
      expect each_tab.is_enabled("Closest") == (closest.cents < shown.cents)
    }
  }

  expect presses >= 3 and best.size == 2
}
