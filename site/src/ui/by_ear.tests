import test_tabs { BoundingBox, BrowserTab, css, role }
import ./hands { extent, hold, match_the_egg, open_by_ear, open_page, round_extent, round_gift }
import ./saves { ear_drums_save }

with test_tabs

test "each way of playing has its own drum, and an ordinary match lifts no cloth by ear" {
  tab = open_page(round_gift(500))
  tab.type("Size", "500")
  tab.click("Keep shaping")
  tab.click("By ear")
  expect tab.value("Size") == "600" and tab.is_disabled("Undo")
  expect tab.is_visible(role(:img, "A drum under a cloth"))
    and tab.texts(css(".mystery h2")) == ["The gift"]

  tab.type("Size", "400")
  tab.click("By ear")
  expect tab.value("Size") == "500" and tab.count(css(".board .glazed")) == 1
  expect tab.is_disabled("Undo") and tab.count(role(:dialog)) == 0
  tab.click("By ear")
  expect tab.value("Size") == "400"
}

test "by ear, the shelf shows no ordinary match, and letting go wins nothing" {
  tab = open_page()
  match_the_egg(tab)
  tab.click("Keep shaping")
  expect tab.is_visible("Mystery I, matched") and tab.count(css(".portrait")) == 2
  tab.click("By ear")
  match_the_egg(tab)
  expect extent(tab) == [150, 200, 840, 770] and not tab.is_visible("Mystery I, matched")
  expect tab.count(css(".portrait, .glazed, dialog")) == 0
}

test "the switch is off at first, is remembered, and doesn't flip another open tab" {
  first = open_page()
  expect not first.is_checked("By ear")
  first.press_in("By ear", "space")
  second = open_page()
  expect first.is_checked("By ear") and second.is_checked("By ear")

  first.click("By ear")
  first.reload()
  expect not first.is_checked("By ear") and second.is_checked("By ear")
}

test "switching takes back a gesture, and the rest of that drag does nothing" {
  tab = open_page()
  for _ in 0..2 {
    hold(tab, [(800, 500), (900, 500)])
    tab.press_in("By ear", "space")
    hands.move_to(tab, 930, 500)
    tab.pointer_up()
    expect extent(tab) == round_extent and tab.is_disabled("Undo")
  }

  tab.click("By ear")
  expect extent(tab) == round_extent
}

test "work by ear that couldn't be saved is kept, and is saved once there's room" {
  tab = open_by_ear()
  tab.set_storage_full(true)
  tab.type("Size", "500")
  tab.click("By ear")
  tab.click("By ear")
  expect tab.value("Size") == "500"

  tab.set_storage_full(false)
  tab.click("Mystery II")
  tab.reload()
  tab.click("Mystery I")
  expect tab.is_checked("By ear") and tab.value("Size") == "500"
}

test "a drum by ear that can't be read is shown as the round one, and stays saved" {
  tab = open_by_ear()
  tab.store(:local, "progress-by-ear", ear_drums_save([("egg", "from-a-later-version")]))
  tab.reload()
  tab.click("By ear")
  tab.click("By ear")
  expect extent(tab) == round_extent
  expect (tab.stored(:local, "progress-by-ear") else "").contains("from-a-later-version")
}

test "by ear there are no numbers, gauges, verdicts or hints, though a hint was showing" {
  tab = open_page()
  tab.click("Mystery VIII")
  tab.click("Hint")
  words = ["Hz", "cents", "In tune", "in tune", "Hint", "Do it for me"]
  parts = [".gauge", ".tally", ".in-tune", ".arrow", "[aria-label*=Hz]"]
  expect words.all(word => tab.screen().contains(word))
  expect parts.all(part => tab.count(css(part)) > 0)

  tab.click("By ear")
  expect not words.any(word => tab.screen().contains(word))
  expect parts.all(part => tab.count(css(part)) == 0)
  expect tab.is_visible("Seven triangles, and a famous question.")
  expect tab.count(css(".mode-picture")) == 6 and tab.has_text(css(".goal"), "within 15 hundredths")
}

test "the page says that sound is needed just while it's muted and played by ear" {
  tab = open_page()
  for (control, is_said) in [("Mute", false), ("By ear", true), ("Mute", false)] {
    tab.click(control)
    expect tab.screen().contains("Sound is needed") == is_said
  }
}

// The words without the address, the counts of the parts that could tell, and the layout.
fn appearance(tab: BrowserTab) -> (List<Text>, List<Int>, List<BoundingBox>) {
  classes = [".in-tune", ".glazed", ".portrait", ":disabled", "*"]
  (
    tab.screen().lines()[1..].map(line => Text(line)),
    classes.map(name => tab.count(css("body {name}"))),
    tab.bounding_boxes(css("body :is(button, p, span, li, svg)")),
  )
}

test "by ear, a drum that's in tune looks and reads the same as one that isn't" {
  // It measures every part of two pages, eight times.
  set_time_limit(180s)

  tabs = [open_by_ear(round_gift(500)), open_page(round_gift(400))]
  for tab in tabs { tab.type("Size", "500") }
  expect appearance(tabs[0]) == appearance(tabs[1])

  for control in ["Together 1", "Undo", "Redo", "Mute", "Challenge a friend", "Close"] {
    for tab in tabs { tab.click(control) }
    expect appearance(tabs[0]) == appearance(tabs[1])
  }

  for tab in tabs { tab.click("By ear") }
  expect appearance(tabs[0]) != appearance(tabs[1])
  expect tabs[0].texts(css(".mystery h2")) == ["The gift"]
}

test "by ear, a move that comes closer looks and reads the same as one that goes further off" {
  // It measures every part of two pages, three times.
  set_time_limit(180s)

  tabs = [open_by_ear(round_gift(450)), open_page(round_gift(700))]
  for size in ["450", "700", "500"] {
    for tab in tabs { tab.type("Size", size) }
    expect appearance(tabs[0]) == appearance(tabs[1])
  }
}
