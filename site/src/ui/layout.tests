// The page has to fit any window: its list of tones, its tools, and the bench on a phone.
import test_tabs { BoundingBox, BrowserTab, css }
import ../drum/code
import ../drum/outline { Outline }
import ../drum/point { Point }
import ../drum/shapes { rectangle }
import ../game/mysteries { Mystery }
import ../game/puzzle { Puzzle }
import ./hands { open_by_ear, open_page, rim }
import ./saves { ordinary_save }

with test_tabs

// A sliver that just covers a row and a column of knots rings at over 15,000 Hz, and a drum that
// fills the board at 136 Hz. So these two give the longest words, and put beads at both ends.
fn shrillest() -> Text {
  (near, far, end) = (74.75, 75.25, 600.25)
  corners = [(near, near), (end, near), (end, far), (far, far), (far, end), (near, end)]
  code.encode(Outline.through(corners.map(((x, y)) => Point(x, y))))
}

fn deepest() -> Text { code.encode(rectangle(50, 50, 900, 900)) }

// The page goes from one column to three at 928.
fn widths() -> List<Int> {
  List.filled_by(13, i => 320 + 13 * i) + [927] + List.filled_by(12, i => 928 + 56 * i)
}

fn is_within(inner: BoundingBox, outer: BoundingBox) -> Bool {
  outer.x <= inner.x
    and inner.x + inner.width <= outer.x + outer.width
    and outer.y <= inner.y
    and inner.y + inner.height <= outer.y + outer.height
}

fn faults(tab: BrowserTab, width: Int) -> List<Text> {
  var found = List<Text>()
  if tab.overflows_horizontally(css("html")) { found.push("the page scrolls") }
  if tab.overflows_horizontally(css(".tones :is(header, h2, p, ol, button, span)")) {
    found.push("a part is cut short")
  }

  list = tab.bounding_box(css(".tones"))
  margin = if width < 928 { 12.0 } else { 24.0 }
  if list.x < margin or list.x + list.width > F64(width) - margin { found.push("a margin is lost") }

  // A row has its picture, pitch, verdict, gauge, bead and button, and Together if that isn't on
  // the bench. A bead may lie on its gauge.
  rows = tab.bounding_boxes(css(".tones :is(li, li > *, .bead)"))
  for boxes in rows.chunks(if width < 928 { 7 } else { 8 }) {
    (row, parts) = (boxes[0], boxes[1..])
    if not parts.all(part => is_within(part, row)) { found.push("a part leaves its row") }
    for later in 0..parts.size {
      for earlier in 0..later {
        if (earlier, later) != (3, 4) and parts[earlier].overlaps(parts[later]) {
          found.push("parts {earlier} and {later} overlap")
        }
      }
    }
  }

  if tab.bounding_boxes(css(".mode-picture")).any(box => box.width < 32.0) {
    found.push("a picture is tiny")
  }

  if tab.bounding_boxes(css(".tones .gauge")).any(box => box.width < 100.0) {
    found.push("a gauge is short")
  }

  found
}

test "from 320 pixels up, every part of every tone is whole, however far out of tune it is" {
  // It lays out four puzzles at 26 widths.
  set_time_limit(360s)

  (yours, gift) = each((shrillest(), deepest()), (deepest(), shrillest()))

  // These have lists of each length, from three tones to six.
  hidden = code.decode(gift) else panic("the gift is a drum")
  puzzles = [
    Puzzle.from_shelf(:egg),
    Puzzle.from_shelf(:shard),
    Puzzle.from_friend(hidden),
    Puzzle.from_shelf(:twins),
  ]

  tab = open_page("/?drum={gift}")
  tab.store(:local, "progress", ordinary_save(puzzles.map(puzzle => (puzzle.name, yours))))

  var misfits = List<Text>()
  for puzzle in puzzles {
    tab.click(puzzle.heading)
    expect tab.texts(css(".yours"))[0] is "136 Hz" | "15533 Hz"

    // A tall window has the largest pictures and the widest board, so it leaves the least room.
    for width in widths() {
      tab.resize(width, 1100)
      if faults(tab, width).first() is some(fault) {
        misfits.push("{puzzle.heading} at {width}: {fault}")
      }
    }
  }

  expect misfits == []
}

// These all show at once in a window of that size, and none is cut short or lies on another.
fn fit_together(tab: BrowserTab, parts: Str, width: Int, height: Int) -> Bool {
  boxes = tab.bounding_boxes(css(parts))
  top = boxes.map(box => box.y).min() else return false
  window = BoundingBox { x: 0.0, y: top, width: F64(width), height: F64(height) }
  boxes.all(box => is_within(box, window) and boxes.count(other => other.overlaps(box)) == 1)
    and not tab.overflows_horizontally(css("html, .bench button"))
}

test "on a phone, the page fits, and the gauges are in sight with the board" {
  tab = open_page()
  tab.resize(360, 740)
  tab.click("Mystery VIII")
  expect not tab.overflows_horizontally(css("html"))

  (strip, board) = (tab.bounding_box(css(".gauge-strip")), tab.bounding_box(css("#board")))
  expect strip.y < board.y and board.y + board.height - strip.y < 450.0
  expect tab.count(css(".gauge-strip .bead")) == 6
}

test "on a phone, each mystery's tones end where its card does, at any size of drum" {
  // It lays out the page 64 times.
  set_time_limit(180s)

  tab = open_page()
  for mystery in Mystery.all {
    tab.click("Mystery {mystery.numeral}")
    for size in ["600", "200"] {
      tab.type("Size", size)
      for width in [320, 360, 375, 390] {
        tab.resize(width, 740)
        expect not tab.overflows_horizontally(css("html"))

        card = tab.bounding_box(css(".mystery"))
        parts = tab.bounding_boxes(css(".tones, .tones *"))
        expect parts.all(part => part.x + part.width <= card.x + card.width)
      }
    }
  }
}

test "on a phone, every tone's Together is in reach while the gauges and the board are in view" {
  tab = open_page()
  tab.click("Mystery VIII")
  for (width, height) in [(320, 640), (375, 740)] {
    tab.resize(width, height)
    expect fit_together(tab, ".gauge-strip, #board, .size, .bench button", width, height)
    expect tab.bounding_boxes(css(".together")).size == 6
    for tone in 1..=6 {
      tab.tap("Together {tone}")
      expect tab.texts(css(".bench [aria-pressed=true]")) == ["Together {tone}"]
    }
  }
}

test "from 320 pixels up, every tool's name fits its button, and on a phone they share one row" {
  tab = open_page()
  for width in widths() {
    tab.resize(width, 740)
    expect not tab.overflows_horizontally(css(".toolbox, .toolbox button"))
    expect fit_together(tab, ".toolbox button", width, if width < 928 { 70 } else { 740 })
  }
}

test "on a phone, Together, Check and the answer are all in view with the board" {
  (width, height) = each((320, 640), (375, 740))
  tab = open_by_ear()
  tab.resize(width, height)
  tab.click("Mystery VIII")
  tab.scroll_by(css("html"), 0.0, tab.bounding_box(css("#board")).y.floor())
  parts = "#board, .size, .count, .bench button, .bench .answer"
  board = tab.bounding_box(css("#board"))
  expect 0.0 <= board.y < 1.0

  for tone in 1..=6 { tab.tap("Together {tone}") }
  tab.tap("Check my drum")
  expect tab.texts(css(".bench .answer")) == ["Low", "In tune", "Low", "In tune", "Low", "Low"]
  expect tab.bounding_box(css("#board")) == board and fit_together(tab, parts, width, height)
}

test "from 320 pixels up, nothing by ear is cut short or lies on anything else" {
  // It lays out two puzzles at 26 widths.
  set_time_limit(240s)

  tab = open_by_ear()
  tab.click("Mute")
  tab.type("Size", "680")
  tab.click("Check my drum")
  tab.click("Mystery VIII")
  tab.click("Check my drum")

  var misfits = List<Text>()
  for heading in ["Mystery I", "Mystery VIII"] {
    tab.click(heading)
    expect tab.texts(css(".tones .answer")).has("In tune")
    for width in widths() {
      tab.resize(width, 1100)
      parts = "hgroup, button, label, #board, .alert, .count, .answer, .caption, h2, .goal"
      if not fit_together(tab, parts, width, 2500)
          or tab.overflows_horizontally(css(".tones :is(ol, li, button, span)")) {
        misfits.push("{heading} at {width}")
      }
    }
  }

  expect misfits == []
}

// What has to be in view together while a drum is being shaped.
fn bench_parts(is_by_ear: Bool) -> Text {
  if is_by_ear {
    "#board, .size, .count, .bench button, .bench .answer"
  } else {
    "#board, .size, .gauge-strip .gauge"
  }
}

fn open_the_twins(is_by_ear: Bool) -> BrowserTab {
  tab = if is_by_ear { open_by_ear() } else { open_page() }
  tab.click("Mystery VIII")
  if is_by_ear { tab.click("Check my drum") }
  tab
}

test "on a phone that's on its side, all of the bench is in view, and a swipe beside it scrolls" {
  is_by_ear = each(false, true)
  tab = open_the_twins(is_by_ear)
  first = rim(tab)
  for (width, height) in [(568, 320), (667, 375), (844, 390)] {
    tab.resize(width, height)
    expect fit_together(tab, bench_parts(is_by_ear), width, height)
    expect tab.bounding_boxes(css(".gauge-strip .gauge, .bench .answer")).size == 6

    tab.scroll_by(css("html"), 0.0, tab.bounding_box(css("#board")).y.floor())
    board = tab.bounding_box(css("#board"))
    expect 0.0 <= board.y < 1.0 and board.width >= 220.0
    tab.finger_down(css(".bench"), board.width + 20.0, 200.0)
    tab.finger_move(css(".bench"), board.width + 20.0, 100.0)
    tab.finger_up()
    expect tab.bounding_box(css("#board")).y < -50.0 and rim(tab) == first
  }
}

// No control is in the 44 pixels to the right of the board.
fn has_strip(tab: BrowserTab, width: Int) -> Bool {
  board = tab.bounding_box(css("#board"))
  strip = BoundingBox { ..board, x: board.x + board.width, width: 44.0 }
  strip.x + strip.width <= F64(width)
    and not tab.bounding_boxes(css("button, label, #checking")).any(box => box.overlaps(strip))
}

test "in any short, wide window, the bench fits, with a board to work on and a strip to swipe" {
  // It lays out the page in 40 windows.
  set_time_limit(360s)

  is_by_ear = each(false, true)
  tab = open_the_twins(is_by_ear)
  var misfits = List<Text>()
  for width in [540, 568, 640, 740, 844, 927, 932, 1023] {
    for height in [280, 320, 360, 430, 479] {
      tab.resize(width, height)
      if not fit_together(tab, bench_parts(is_by_ear), width, height)
          or not fit_together(tab, "hgroup, button, label, #board, .caption, h2", width, 2500)
          or tab.bounding_boxes(css(".gauge-strip .gauge, .bench .answer")).size != 6
          or tab.bounding_box(css("#board")).width < 220.0
          or not has_strip(tab, width) {
        misfits.push("{width} by {height}")
      }
    }
  }

  expect misfits == []
}
