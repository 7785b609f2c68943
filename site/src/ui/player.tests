import test_tabs { css, wait }
import ../drum/pitch
import ./hands { drag, hold, open_page }

type SilentSpeaker {}

SilentSpeaker is Speaker {
  fn strike(self, _notes: [Note]) {}
  fn hum(self, _notes: [Note]) {}
  fn hold(self, _notes: [Note]) {}
  fn hush(self) {}
}

with test_tabs, Speaker = SilentSpeaker {}

fn audible(notes: [Note]) -> List<Text> {
  notes.filter(note => note.volume > 0.01).map(note => "{pitch.hertz(note.pitch).to_fixed(0)} Hz")
}

fn strikes() -> List<Text> {
  Speaker.strike.calls.map(call => audible(call.args.notes).join(", "))
}

test "each drum is struck, and then plays its listed tones in turn" {
  tab = open_page()
  tab.click("Hear the mystery")
  wait(4s)
  expect strikes() == ["196 Hz, 293 Hz, 327 Hz", "196 Hz", "293 Hz", "327 Hz"]

  tab.click("Hear yours")
  wait(4s)
  expect strikes()[4..] == ["220 Hz, 350 Hz, 350 Hz", "220 Hz", "350 Hz", "350 Hz"]
}

test "one tone of either drum can be heard alone, and its button lights up" {
  tab = open_page()
  tab.click("Your tone 2")
  tab.click(css(".wanted", text: "293 Hz"))
  expect strikes() == ["350 Hz", "293 Hz"]
  expect tab.texts(css(".tones .sounding")) == ["293 Hz"]
}

test "a tap in the middle of the skin sounds the lowest tone, and one off the skin is silent" {
  tab = open_page()
  drag(tab, [(500, 500)])
  drag(tab, [(80, 80)])
  expect strikes() == ["220 Hz"]
}

test "what's heard during and after a drag is what's listed" {
  tab = open_page()
  hold(tab, [(800, 500), (900, 500)])
  hummed = Speaker.hum.calls.map(call => audible(call.args.notes))
  expect hummed.first() != hummed.last() and hummed.last() == tab.texts(css(".yours"))

  tab.pointer_up()
  expect strikes() == [tab.texts(css(".yours")).join(", ")]
}

test "undoing, redoing and taking back a drag each ring the drum that's then listed" {
  tab = open_page()
  drag(tab, [(800, 500), (850, 500)])
  pulled = tab.texts(css(".yours")).join(", ")
  tab.click("Undo")
  expect tab.texts(css(".yours")) == ["220 Hz", "350 Hz", "350 Hz"]
  tab.click("Redo")
  hold(tab, [(200, 500), (400, 500)])
  expect tab.texts(css(".yours")).join(", ") != pulled
  tab.press("escape")
  expect tab.texts(css(".yours")).join(", ") == pulled
  expect strikes() == [pulled, "220 Hz, 350 Hz, 350 Hz", pulled, pulled]
}

test "Closest rings the drum that it brings back" {
  tab = open_page()
  tab.type("Size", "680")
  tab.type("Size", "400")
  tab.click("Closest")
  expect strikes()[2..] == ["194 Hz, 309 Hz, 309 Hz"]
}

test "taking hold of the rim stops a recital, which would cut off the hum" {
  tab = open_page()
  tab.click("Hear the mystery")
  hold(tab, [(800, 500), (900, 500)])
  wait(3s)
  expect strikes() == ["196 Hz, 293 Hz, 327 Hz"]
}

test "choosing another mystery stops the last one's recital" {
  tab = open_page()
  tab.click("Mystery VIII")
  tab.click("Hear the mystery")
  hushes = Speaker.hush.calls.size
  tab.click("Mystery I")
  wait(3s)
  expect strikes().size == 1 and Speaker.hush.calls.size == hushes + 1
}

test "nothing is played while the sound is muted" {
  tab = open_page()
  tab.click("Mute")
  tab.click("Hear yours")
  drag(tab, [(800, 500), (900, 500)])
  expect strikes().is_empty() and Speaker.hum.calls.is_empty()

  tab.click("Mute")
  tab.click("Hear yours")
  expect strikes().size == 1
}

test "after a match, Hear both strikes the player's drum and then the mystery" {
  tab = open_page()
  hands.match_the_egg(tab)
  wait(1s)
  tab.click("Hear both")
  wait(2s)
  [on_finishing, first, second] = strikes() else panic("there are three strikes")
  expect first == on_finishing and second == "196 Hz, 293 Hz, 327 Hz" and first != second
}

test "a change in one tab doesn't ring in another, until that one is played" {
  (first, second) = (open_page(), open_page())
  drag(first, [(800, 500), (900, 500)])
  expect second.texts(css(".yours")) == first.texts(css(".yours")) and strikes().size == 1
  drag(second, [(200, 500), (100, 500)])
  expect strikes()[1..] == [second.texts(css(".yours")).join(", ")]
}

test "the keys can strike the skin at any spot, as a tap does" {
  tab = open_page()
  tab.focus("The rim")
  tab.press("space")
  for _ in 0..4 { tab.press("shift+right") }
  tab.press("shift+up")
  tab.press("space")
  drag(tab, [(600, 475)])
  expect strikes() == ["220 Hz", "220 Hz, 350 Hz, 350 Hz", "220 Hz, 350 Hz, 350 Hz"]
}

test "every way of listening is there by ear" {
  tab = hands.open_by_ear()
  for control in [
    "Hear the mystery",
    "Hear yours",
    "The mystery's tone 2",
    "Your tone 2",
    "The rim",
  ] {
    tab.click(control)
  }

  expect strikes()
    == ["196 Hz, 293 Hz, 327 Hz", "220 Hz, 350 Hz, 350 Hz", "293 Hz", "350 Hz", "220 Hz"]
}
