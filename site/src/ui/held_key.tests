// Every key that changes the drum is one gesture for as long as it's held.
import test_tabs { BrowserTab, css, role }
import ./hands { drag, extent, hold, hold_key, move_to, open_page, rim, round_gift }

with test_tabs

const shaping_keys: List<(Text, Text)> = [
  ("Size", "left"),
  ("Size", "right"),
  ("Size", "up"),
  ("Size", "down"),
  ("Size", "pageup"),
  ("Size", "pagedown"),
  ("Size", "home"),
  ("Size", "end"),
  ("The rim", "up"),
  ("The rim", "down"),
]

type Ending = let_go | lose_focus | escape | undo

fn saved(tab: BrowserTab) -> List<Text?> {
  [tab.stored(:local, "progress"), tab.stored(:local, "closest")]
}

test "a held key saves nothing on the way, and is one step, or none if it's taken back" {
  // Each key is held four times, and the rim is read back at each step.
  set_time_limit(240s)

  (control, key) = shaping_keys[each(0..shaping_keys.size)]
  tab = open_page()
  drag(tab, [(800, 500), (780, 500)])
  first = rim(tab)
  for ending in Ending.all {
    before = saved(tab)
    tab.focus(control)
    hold_key(tab, key, 2)
    tab.press("shift")
    tab.key_repeat(key)
    last = rim(tab)
    expect last != first and saved(tab) == before and tab.is_disabled("Closest")

    match ending {
      :let_go => tab.key_up(key)
      :lose_focus => tab.focus("Reset")
      :escape => tab.press("escape")
      :undo => tab.press("ctrl+z")
    }

    is_kept = ending is :let_go | :lose_focus
    expect (saved(tab) != before) == is_kept
    if ending != :let_go {
      tab.focus(control)
      tab.key_repeat(key)
      tab.key_up(key)
    }

    expect rim(tab) == if is_kept { last } else { first }
    if is_kept { tab.press("ctrl+z") }
    expect rim(tab) == first
  }

  tab.press("ctrl+z")
  expect tab.value("Size") == "600" and tab.is_disabled("Undo")
}

test "a held key only wins once it's let go" {
  (control, key, times) = each(("Size", "right", 5), ("The rim", "up", 3))
  tab = open_page(round_gift(610))
  tab.focus(control)
  hold_key(tab, key, times)
  expect tab.texts(css(".tally")) == ["5 of 5 in tune"] and tab.count(css(".glazed, dialog")) == 0
  tab.key_up(key)
  expect tab.count(role(:dialog)) == 1
}

test "presses that overlap are separate steps, and letting go of the first doesn't end the second" {
  tab = open_page()
  tab.focus("Size")
  hold_key(tab, "right", 5)
  hold_key(tab, "left", 1)
  tab.key_up("right")
  tab.key_repeat("left")
  tab.key_up("left")
  for size in ["603", "605", "600"] {
    expect tab.value("Size") == size
    tab.press("ctrl+z")
  }
}

test "a key whose hold was taken back has no part in a tug that follows" {
  tab = open_page()
  tab.focus("The rim")
  hold_key(tab, "up", 2)
  tab.press("escape")
  hold(tab, [(200, 500), (150, 500)])
  tab.key_repeat("up")
  tab.key_up("up")
  move_to(tab, 100, 500)
  tab.pointer_up()
  expect extent(tab) == [100, 200, 800, 800]
}

test "letting go of Command ends a hold, though the held key's own release is never reported" {
  tab = open_page()
  tab.focus("Size")
  hold_key(tab, "right", 10)
  tab.press("meta")
  tab.press("escape")
  expect tab.value("Size") == "610"
  tab.reload()
  expect tab.value("Size") == "610"
}
