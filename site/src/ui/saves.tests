// Saves for page tests to start from. They're spelled out here, and not made by the page's own
// types, so that the tests notice if a save that a player already has would no longer open.
import test_tabs { BrowserTab }
import ../drum/code
import ../drum/outline { Outline }
import ../game/mysteries { Mystery }
import ./hands { open_page }

// Each pair is a puzzle's name and a drum's code.
fn by_name(codes: [(Text, Text)]) -> Text {
  "\{" + codes.map(((name, text)) => "\"{name}\":\"{text}\"").join(",") + "}"
}

// What the slot "progress" holds.
pub fn ordinary_save(drums: [(Text, Text)], latest: Str = "", solved: Text? = none) -> Text {
  names = if solved is some(name) { "\"{name}\"" } else { "" }
  "\{\"solved\":[{names}],\"drums\":{by_name(drums)},\"latest\":\"{latest}\"}"
}

// These two are for the slot "progress-by-ear", and each leaves out the other's field.
pub fn ear_drums_save(drums: [(Text, Text)]) -> Text { "\{\"drums\":{by_name(drums)}}" }

pub fn ear_checks_save(name: Str, count: Int, is_won: Bool) -> Text {
  win = if is_won { `,"is_won":true` } else { "" }
  "\{\"checks\":\{\"{name}\":\{\"count\":{count}{win}}}}"
}

// What the slot "closest" holds.
pub fn closest_save(drums: [(Text, Text)]) -> Text { "\{\"codes\":{by_name(drums)}}" }

// Comes back to the page, with just that drum saved and on the board.
pub fn load_save(tab: BrowserTab, mystery: Mystery, outline: Outline) {
  save = ordinary_save([(mystery.name, code.encode(outline))], latest: mystery.name)
  tab.store(:local, "progress", save, is_heard: false)
  tab.reload()
}

pub fn open_save(mystery: Mystery, outline: Outline) -> BrowserTab {
  tab = open_page()
  load_save(tab, mystery, outline)
  tab
}

expect ordinary_save([("egg", "A"), ("seed", "B")], latest: "seed", solved: "egg")
  == `{"solved":["egg"],"drums":{"egg":"A","seed":"B"},"latest":"seed"}`
