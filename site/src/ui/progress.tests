import random
import test_tabs { BrowserTab, css, role }
import ./hands { drag, extent, hold, match_the_egg, open_by_ear, open_page, round_extent }
import ./saves { ordinary_save }

with test_tabs

test "each mystery keeps its own drum, even after a reload" {
  tab = open_page()
  match_the_egg(tab)
  tab.click("Next mystery")
  drag(tab, [(800, 500), (900, 500)])
  tones = tab.texts(css(".verdict"))

  tab.reload()
  expect tab.texts(css(".mystery h2")) == ["Mystery II"]
  expect extent(tab) == [200, 200, 900, 800] and tab.texts(css(".verdict")) == tones
  tab.click("Mystery I, matched")
  expect extent(tab) == [150, 200, 840, 770] and tab.count(role(:dialog)) == 0
}

test "a damaged save gives the round drum" {
  tab = open_page()
  tab.store(:local, "progress", ordinary_save([("egg", "AAAA")], latest: "kettle"))
  tab.reload()
  expect tab.texts(css(".mystery h2")) == ["Mystery I"] and extent(tab) == round_extent
}

test "two tabs that are played at once keep each other's work" {
  (first, second) = (open_page(), open_page())
  second.click("Mystery II")
  hold(second, [(800, 500), (900, 500)])
  match_the_egg(first)
  second.pointer_up()
  first.reload()
  expect extent(first) == [200, 200, 900, 800] and first.is_visible("Mystery I, matched")
}

test "a mystery can still be won if nothing can be saved" {
  tab = open_page()
  tab.set_storage_full(true)
  match_the_egg(tab)
  tab.click("Keep shaping")
  expect tab.texts(css(".mystery h2")) == ["Mystery I was the Egg"]
}

test "a tab that was left open doesn't save over what another has made of the same mystery" {
  (left_open, other) = (open_page(), open_page())
  drag(other, [(800, 500), (900, 500)])
  other.close()
  drag(left_open, [(200, 500), (100, 500)])
  left_open.reload()
  expect extent(left_open) == [100, 200, 900, 800]
}

test "a saved drum that can't be read isn't written over just by opening the page" {
  tab = open_page()
  tab.store(:local, "progress", ordinary_save([("egg", "from-a-later-version")]))
  tab.reload()
  tab.click("Mystery II")
  tab.click("Mystery I")
  expect (tab.stored(:local, "progress") else "").contains("from-a-later-version")
}

// The mystery that a tab is on, counted from 0, and whether it's played by ear.
fn drum_shown(tab: BrowserTab) -> (Int, Bool) {
  (if tab.texts(css(".mystery h2")) == ["Mystery I"] { 0 } else { 1 }, tab.is_checked("By ear"))
}

type Turn = reload | change_mystery | switch_way | tug

// Takes 24 turns that are drawn from `choices`. The model, which it returns, is the right edge of
// each drum that has been tugged, whichever tab that was in.
fn take_turns(tabs: [BrowserTab], seed: u64, choices: [Turn]) -> Map<(Int, Bool), Int> {
  var rng = random.new(seed), right_edges = Map<(Int, Bool), Int>()
  var showing = tabs.map(tab => drum_shown(tab))
  for _ in 0..24 {
    player = rng.below(tabs.size)
    tab = tabs[player]
    match choices[rng.below(choices.size)] {
      :reload => tab.reload()
      :change_mystery => tab.click(["Mystery I", "Mystery II"][1 - showing[player].0])
      :switch_way => tab.click("By ear")
      :tug => {
        edit edge = right_edges.get_or_insert(showing[player], 800)
        drag(tab, [(edge, 500), (edge + 10, 500)])
        edge += 10
      }
    }

    showing[player] = drum_shown(tab)
    for i, each_tab in tabs {
      expect extent(each_tab)[2] == (right_edges.get(showing[i]) else 800)
    }
  }

  right_edges
}

test "tabs that take turns at random always work on each mystery's latest drum" {
  // Two tabs work out the tones at each of 24 turns.
  set_time_limit(240s)

  tugged = take_turns([open_page(), open_page()], 1, [:reload, :change_mystery, :tug, :tug, :tug])
  expect tugged.keys().sorted() == [(0, false), (1, false)]
}

test "tabs that switch at random never change the drum of the other way" {
  // Two tabs work out the tones at each of 24 turns.
  set_time_limit(240s)

  choices: List<Turn> = [:reload, :change_mystery, :switch_way, :switch_way, :tug, :tug, :tug]
  expect take_turns([open_page(), open_by_ear()], 3, choices).size == 4
}

test "another tab's change can be undone, and it closes a dialog about the old drum's match" {
  first = open_page()
  match_the_egg(first)
  second = open_page()
  expect first.count(role(:dialog)) == 1
  second.click("Reset")
  second.close()
  expect first.count(role(:dialog)) == 0 and extent(first) == round_extent
  first.click("Undo")
  first.reload()
  expect extent(first) == [150, 200, 840, 770]
}

test "the page opens on the mystery that was last chosen, though its drum wasn't touched" {
  tab = open_page()
  tab.click("Mystery V")
  tab.reload()
  expect tab.texts(css(".mystery h2")) == ["Mystery V"]
}

test "work that couldn't be saved stays on the bench, and is saved once there's room" {
  tab = open_page()
  drag(tab, [(800, 500), (850, 500)])
  tab.set_storage_full(true)
  drag(tab, [(850, 500), (900, 500)])
  tab.click("Mystery II")
  tab.click("Mystery I")
  expect extent(tab) == [200, 200, 900, 800]

  tab.set_storage_full(false)
  tab.click("Mystery II")
  tab.reload()
  tab.click("Mystery I")
  expect extent(tab) == [200, 200, 900, 800]
}

test "another tab's change ends a drag, and what the drag had made is a step to undo" {
  (first, second) = (open_page(), open_page())
  hold(first, [(800, 500), (900, 500)])
  second.type("Size", "400")
  expect extent(first) == [300, 300, 700, 700]
  hands.move_to(first, 930, 500)
  first.pointer_up()
  expect hands.rim(first) == hands.rim(second) and first.value("Size") == "400"

  first.click("Undo")
  expect extent(first) == [200, 200, 900, 800] and first.value("Size") == "643"
  first.click("Undo")
  expect first.value("Size") == "600"
}
