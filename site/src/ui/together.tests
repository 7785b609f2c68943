import test_tabs { BrowserTab, css, wait }
import ../drum/pitch
import ../drum/shapes { figure_of_eight }
import ../game/voice { Note }
import ./hands { drag, hold, hold_key, match_the_egg, open_by_ear, open_page, round_gift }
import ./speaker { Speaker }

// `breaks` counts the times that a held pair has been cut off.
type Listener { heard: Text = "silence", is_holding: Bool = false, breaks: Int = 0 }

fn Listener.replace_with(edit self, heard: Str) {
  if @is_holding { @breaks += 1 }
  @is_holding = false
  @heard = heard
}

Listener is Speaker {
  fn strike(edit self, _notes: [Note]) { @replace_with("a strike") }
  fn hum(edit self, _notes: [Note]) { @replace_with("a hum") }
  fn hush(edit self) { @replace_with("silence") }

  fn hold(edit self, notes: [Note]) {
    audible = notes.filter(note => note.volume > 0.0)
    @heard = audible.map(note => pitch.hertz(note.pitch).to_fixed(1)).join(" and ")
    @is_holding = true
  }
}

with test_tabs, Speaker = Listener {}

fn pressed(tab: BrowserTab) -> Int { tab.count(css(".tones .together[aria-pressed=true]")) }

test "Together holds a tone of both drums, follows Size, and outlasts Mute" {
  tab = if each(false, true) { open_by_ear() } else { open_page() }
  tab.click("Together 1")
  expect Speaker.heard == "220.0 and 195.5" and pressed(tab) == 1
  expect tab.has_text(css(".caption"), "listen to tone 1 throb")
  wait(10s)
  expect Speaker.heard == "220.0 and 195.5"
  tab.type("Size", "680")
  expect Speaker.heard == "194.1 and 195.5" and Speaker.breaks == 0

  tab.click("Together 2")
  expect Speaker.heard == "308.8 and 293.2" and pressed(tab) == 1
  tab.click("Mute")
  expect Speaker.heard == "silence"
  tab.click("Mute")
  expect Speaker.heard == "308.8 and 293.2"
  tab.click("Hear the mystery")
  expect Speaker.heard == "a strike" and pressed(tab) == 0
  wait(4s)
  expect Speaker.strike.calls.size == 4
}

test "a pair follows a drag, Undo, Redo, Reset and Escape with no break, hum or ring" {
  tab = open_page()
  tab.click("Together 1")
  hold(tab, [(800, 500), (900, 500)])
  pulled = copy Speaker.heard
  expect pulled == "206.7 and 195.5" and tab.texts(css(".yours"))[0] == "207 Hz"
  tab.pointer_up()
  tab.click("Undo")
  expect Speaker.heard == "220.0 and 195.5"
  tab.click("Redo")
  expect Speaker.heard == pulled
  tab.click("Reset")
  hold(tab, [(800, 500), (900, 500)])
  tab.press("escape")
  expect Speaker.heard == "220.0 and 195.5" and Speaker.breaks == 0
}

test "a held key hums and then rings, unless a pair is following it" {
  tab = open_page()
  control = each("Size", "The rim")
  tab.focus(control)
  hold_key(tab, "up", 3)
  expect Speaker.heard == "a hum"
  tab.key_up("up")
  expect Speaker.heard == "a strike" and Speaker.strike.calls.size == 1

  tab.click("Together 1")
  before = copy Speaker.heard
  tab.focus(control)
  hold_key(tab, "up", 3)
  tab.key_up("up")
  expect Speaker.heard != before and Speaker.breaks == 0
}

test "a pair follows another tab's change" {
  (first, second) = (open_page(), open_page())
  first.click("Together 1")
  second.click("Mute")
  second.type("Size", "680")
  expect Speaker.heard == "194.1 and 195.5" and pressed(first) == 1 and pressed(second) == 0
}

test "a refusal leaves the last good drum sounding" {
  tab = open_page()
  tab.click("Together 1")
  tab.click("Draw")
  drag(tab, figure_of_eight)
  expect tab.has_text(css(".caption"), "Refused")
  expect Speaker.heard == "220.0 and 195.5" and Speaker.breaks == 0
}

test "a pair ends in silence at a second press, another puzzle or the unveiling" {
  tab = open_page()
  tab.click("Mystery VIII")
  tab.click("Together 6")
  tab.click("Mystery VIII")
  expect Speaker.heard == "502.2 and 551.8" and tab.texts(css(".wanted"))[5] == "552 Hz"
  tab.click("Mystery I")
  expect Speaker.heard == "silence" and pressed(tab) == 0

  tab.press_in("Together 3", "enter")
  expect pressed(tab) == 1
  tab.press("space")
  expect Speaker.heard == "silence" and pressed(tab) == 0

  tab.click("Together 1")
  match_the_egg(tab)
  tab.click("Keep shaping")
  expect Speaker.heard == "silence" and pressed(tab) == 0
  tab.click("Together 1")
  tab.click("See the two together")
  expect Speaker.heard == "silence" and pressed(tab) == 0
}

test "any other sound ends a pair, and a pair stops a recital" {
  tab = open_page()
  for button in ["Hear yours", "Your tone 2", "The mystery's tone 1, 196 Hz", "The rim"] {
    tab.click("Together 1")
    wait(4s)
    expect Speaker.heard == "220.0 and 195.5"
    tab.click(button)
    expect Speaker.heard == "a strike" and pressed(tab) == 0
  }
}

test "a pair that's chosen or changed while muted is heard only on unmuting" {
  tab = open_page()
  tab.click("Mute")
  tab.click("Together 1")
  tab.type("Size", "680")
  expect Speaker.hold.calls.is_empty()
  tab.click("Mute")
  expect Speaker.heard == "194.1 and 195.5"
}

test "equal pitches are held as one tone" {
  tab = open_page(round_gift(600))
  tab.click("Keep shaping")
  tab.click("Together 1")
  expect Speaker.heard == "220.0"
}

test "switching the way of playing ends any sound, and brings up the other drum silently" {
  tab = open_page()
  tab.type("Size", "500")
  tab.click("By ear")
  expect Speaker.heard == "silence" and Speaker.strike.calls.size == 1
  tab.click("Together 1")
  expect Speaker.heard == "220.0 and 195.5"
  tab.click("By ear")
  expect Speaker.heard == "silence" and Speaker.strike.calls.size == 1 and pressed(tab) == 0
}

test "by ear, a pair outlasts a refusal and a check, and ends at the check that wins" {
  tab = open_by_ear()
  tab.click("Together 1")
  tab.click("Draw")
  drag(tab, figure_of_eight)
  tab.click("Check my drum")
  expect tab.texts(css(".tones .answer")) == ["High", "High", "High"]
  expect Speaker.heard == "220.0 and 195.5"

  match_the_egg(tab)
  expect Speaker.breaks == 0 and pressed(tab) == 1
  tab.click("Check my drum")
  expect Speaker.heard == "silence" and pressed(tab) == 0
}
