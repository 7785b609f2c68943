import test_tabs { BrowserTab, TestColor, becomes_true, css, wait }
import ./hands { drag, open_page }

with test_tabs

type Shade = bare | risen | resting | sunken

fn shade_of(color: TestColor) -> Shade {
  if color.a == 0 { return :bare }
  warmth = color.r - color.b
  if warmth > 110 { :risen } else if warmth < 0 { :sunken } else { :resting }
}

// The shades to the left of a picture's middle, to the right, above and below.
fn picture(tab: BrowserTab, tone: Int) -> List<Shade> {
  canvas = css("li:nth-child({tone}) canvas")
  width = tab.bounding_box(canvas).width
  [(0.3, 0.5), (0.7, 0.5), (0.5, 0.35), (0.5, 0.65)].map(((x, y)) => {
    shade_of(tab.color_at(canvas, x * width, y * width))
  })
}

fn on_board(tab: BrowserTab, x: F64, y: F64) -> Shade {
  scale = tab.bounding_box(css(".moving-skin")).width / 1000.0
  shade_of(tab.color_at(css(".moving-skin"), x * scale, y * scale))
}

// This shape would match the first mystery, so it's made for the second.
fn stretch(tab: BrowserTab) {
  tab.click("Mystery II")
  drag(tab, [(800, 500), (900, 500)])
  drag(tab, [(200, 500), (100, 500)])
}

test "a long drum's pictures show it bulging, rocking lengthwise and rocking sideways" {
  tab = open_page()
  stretch(tab)
  expect picture(tab, 1) == [:risen, :risen, :risen, :risen]
  expect picture(tab, 2) == [:risen, :sunken, :resting, :resting]
  expect picture(tab, 3) == [:resting, :resting, :risen, :sunken]
}

test "the skin on the board rises and sinks" {
  tab = open_page()
  tab.set_frame_rate(10)
  expect becomes_true(4s, () => on_board(tab, 360.0, 460.0) == :sunken)
  expect becomes_true(4s, () => on_board(tab, 360.0, 460.0) == :risen)
  expect on_board(tab, 100.0, 500.0) == :bare
}

test "the board shows the tone that was chosen, and holds it still if less motion is asked for" {
  tab = open_page()
  tab.set_reduced_motion(true)
  stretch(tab)
  tab.click("Your tone 3")
  for _ in 0..3 {
    wait(500ms)
    expect (on_board(tab, 510.0, 360.0), on_board(tab, 510.0, 640.0)) == (:risen, :sunken)
  }
}
