// Turns the board's pointer events and keys into gestures.
import ../drum/outline { board_size }
import ../drum/point { Point }
import ./player
import ./session

// An arrow key moves the hand along by this many points, or moves the rim by this far.
const key_stride = 4
const key_nudge = 8.0

// A press this close to the rim takes hold of it.
const grip_distance = 55.0

// The pointer that's making the gesture. Any other, such as a resting finger, is ignored.
var gripping_pointer: Int? = none

// Where the rim is being held, or would be by a press. It starts on the rim, to invite one.
pub var hand: Point? = session.drum.outline.at(0)

fn place_of(event: PointerEvent) -> Point { Point(event.x, event.y) * (board_size / event.width) }

fn is_near_rim(place: Point) -> Bool {
  outline = session.drum.outline
  outline.at(outline.nearest_to(place)).distance_to(place) <= grip_distance
}

fn is_gripping(event: PointerEvent) -> Bool {
  @gripping_pointer == event.id and not session.bench.is_idle()
}

pub fn press(event: PointerEvent) {
  if event.button != 0 or not session.bench.is_idle() { return }

  place = place_of(event)
  @gripping_pointer = event.id
  if session.has_pen {
    session.start_drawing(place)
  } else if is_near_rim(place) {
    @hand = place
    session.start_tug(place)
  } else if session.drum.has_skin_at(place) {
    player.tap(place)
  }
}

pub fn move(event: PointerEvent) {
  place = place_of(event)
  if is_gripping(event) {
    session.move_to(place)
    @hand = place
  } else if session.bench.is_idle() {
    @hand = if is_near_rim(place) { place } else { none }
  }
}

pub fn release(event: PointerEvent, is_interrupted: Bool = false) {
  if is_gripping(event) {
    if is_interrupted { session.cancel() } else { session.finish() }
  }

  if @gripping_pointer == event.id { @gripping_pointer = none }
}

pub fn leave() { @hand = none }

pub fn press_key(event: KeyEvent) {
  if not session.bench.is_idle() or event.alt or event.ctrl or event.meta { return }

  held = if @hand is some(place) { session.drum.outline.nearest_to(place) } else { 0 }
  match event.key {
    "ArrowLeft" => @hand = session.drum.outline.at(held - key_stride)
    "ArrowRight" => @hand = session.drum.outline.at(held + key_stride)
    "ArrowUp" => nudge(held, key_nudge)
    "ArrowDown" => nudge(held, -key_nudge)
    else => return
  }

  event.prevent_default()
}

fn nudge(held: Int, distance: F64) {
  from = session.drum.outline.at(held)
  to = from + session.drum.outline.outward(held) * distance
  session.start_tug(from)
  session.move_to(to)
  session.finish()
  @hand = to
}
