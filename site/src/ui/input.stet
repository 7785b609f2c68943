// Turns the board's pointer events and keys into gestures.
import ../drum/grid
import ../drum/outline { board_center, board_size, on_board }
import ../drum/point { Point }
import ./grips { Grip }
import ./held_key
import ./player
import ./session
import ./tools

// An arrow key moves the hand along by this many points, or moves the rim by this far.
const key_stride = 4
const key_nudge = 8.0

// A press this close to the rim takes hold of it.
const grip_distance = 55.0

// Where the rim is being held, or would be by a press. It starts on the rim, to invite one.
pub var hand: Point? = session.drum.outline.at(0)

// Where the keys would draw a corner, or strike the skin.
pub var spot = board_center

pub live is_drawing_by_keys = session.bench.gesture is :drawing(_) and not grips.has_pointer
live is_nudging = session.bench.gesture is :nudging
live is_free = session.bench.is_idle() or @is_drawing_by_keys

fn place_of(event: PointerEvent) -> Point { Point(event.x, event.y) * (board_size / event.width) }

fn is_near_rim(place: Point) -> Bool {
  outline = session.drum.outline
  outline.at(outline.nearest_to(place)).distance_to(place) <= grip_distance
}

// A second pointer that comes down during a gesture, such as a resting finger, gets no grip.
pub fn press(event: PointerEvent) {
  if event.button != 0 or not @is_free { return }

  place = place_of(event)
  grips.take_hold(:pointer(event.id))
  if tools.has_pen {
    draw_to(place)
  } else if is_near_rim(place) {
    @hand = place
    session.change_bench(it => it.start_tug(place, tools.touch))
  } else if session.drum.has_skin_at(place) {
    player.tap(place)
  }
}

// A drawing that the keys have begun can be carried on by the pointer.
fn draw_to(place: Point) {
  session.change_bench(it => if it.is_idle() { it.start_drawing(place) } else { it.move_to(place) })
}

pub fn move(event: PointerEvent) {
  place = place_of(event)
  if session.bench.is_idle() {
    @hand = if is_near_rim(place) { place } else { none }
  } else if grips.is_down(:pointer(event.id)) {
    session.change_bench(it => it.move_to(place))
    @hand = place
  }
}

pub fn release(event: PointerEvent, is_interrupted: Bool = false) {
  grip = Grip.pointer(event.id)
  if grips.is_down(grip) { grips.let_go(grip, is_interrupted: is_interrupted) }
}

pub fn leave() { @hand = none }

pub fn press_key(event: KeyEvent) {
  if not (@is_free or @is_nudging) or event.alt or event.ctrl or event.meta { return }

  match event.key {
    "ArrowLeft" => press_arrow(Point(-1.0, 0.0), event)
    "ArrowRight" => press_arrow(Point(1.0, 0.0), event)
    "ArrowUp" => press_arrow(Point(0.0, -1.0), event)
    "ArrowDown" => press_arrow(Point(0.0, 1.0), event)
    "Enter" if @is_drawing_by_keys => {
      draw_to(@spot)
      grips.finish_on_board()
    }
    " " | "Enter" if tools.has_pen => draw_to(@spot)
    " " | "Enter" => if session.drum.has_skin_at(@spot) { player.tap(@spot) }
    else => return
  }

  event.prevent_default()
}

fn press_arrow(direction: Point, event: KeyEvent) {
  held = if @hand is some(place) { session.drum.outline.nearest_to(place) } else { 0 }
  if tools.has_pen or event.shift {
    @spot = on_board(@spot + direction * grid.spacing)
  } else if direction.x == 0.0 {
    if held_key.press(event, it => it.start_nudging()) and @is_nudging {
      nudge(held, -direction.y * key_nudge)
    }
  } else {
    @hand = session.drum.outline.at(held + if direction.x > 0.0 { key_stride } else { -key_stride })
  }
}

fn nudge(held: Int, distance: F64) {
  to = session.drum.outline.at(held) + session.drum.outline.outward(held) * distance
  session.change_bench(it => it.nudge(held, tools.touch, to))
  @hand = to
}
