// The drum that's being worked on, with the gesture that's under way and the steps to undo.
import extra/undo { History }
import ../drum/drum { Drum, Refusal }
import ../drum/outline { Outline, on_board }
import ../drum/point { Point }
import ../drum/shaping { Touch }

const max_undo_steps = 100

// A stroke ignores any move that's shorter than this.
const stroke_step = 5.0

pub type Gesture =
  | idle
  | tugging(from: Point, held: Int, touch: Touch)
  | drawing(stroke: List<Point>)
  | sizing

pub data Refused { outline: Outline, reason: Refusal }

// `drum` follows a gesture as it goes, and `settled` is the drum from before the gesture began.
// While an outline is refused, `drum` stays as the last one that was accepted.
pub type Bench {
  pub readonly drum: Drum,
  pub readonly settled: Drum,
  pub readonly gesture: Gesture = :idle,
  pub readonly refused: Refused? = none,
  history: History<Drum>,
}

pub fn Bench.new(drum: Drum) -> Bench {
  Bench { drum, settled: drum, history: History<Drum>.new(max_steps: max_undo_steps) }
}

pub fn Bench.is_idle(self) -> Bool { @gesture is :idle }
pub fn Bench.can_undo(self) -> Bool { @history.can_undo() }
pub fn Bench.can_redo(self) -> Bool { @history.can_redo() }

// Every new outline comes through here.
fn Bench.propose(edit self, outline: Outline) {
  claim (@refused is none) == (Drum.of(outline) returns _)
  claim if @refused is none {
    identical(@drum.outline, outline)
  } else {
    identical(@drum, old @drum)
  }

  @drum = Drum.of(outline) catch reason {
    @refused = Refused { outline, reason }
    return
  }

  @refused = none
}

// Takes hold of the rim where it's nearest to `from`.
pub fn Bench.start_tug(edit self, from: Point, touch: Touch) {
  @start(:tugging(from, @drum.outline.nearest_to(from), touch))
}

pub fn Bench.start_drawing(edit self, from: Point) { @start(:drawing([on_board(from)])) }

fn Bench.start(edit self, take gesture: Gesture) {
  @settle()
  @gesture = gesture
  @refused = none
}

pub fn Bench.move_to(edit self, place: Point) {
  match edit @gesture {
    :tugging(from, held, touch) => {
      grip = @settled.outline.at(held)
      shift = on_board(grip + place - from) - grip
      @propose(shaping.tugged(@settled.outline, held, touch, shift))
    }
    :drawing(stroke) => {
      next = on_board(place)
      if next.distance_to(stroke[stroke.size - 1]) >= stroke_step { stroke.push(next) }
    }
    :idle | :sizing => {}
  }
}

// Starts resizing, or goes on with it.
pub fn Bench.resize(edit self, span: F64) {
  if @gesture is not :sizing { @start(:sizing) }
  @propose(shaping.resized(@settled.outline, span))
}

// Ends the gesture, and keeps what it has made. A refusal stays, so that it can be read.
pub fn Bench.finish(edit self) {
  if @gesture is :drawing(stroke) { @propose(shaping.from_stroke(stroke)) }
  @settle()
}

fn Bench.settle(edit self) {
  if @drum.outline != @settled.outline { @history.record(replace(edit @settled, @drum)) }
  @gesture = :idle
}

// Ends the gesture, and takes back what it has made.
pub fn Bench.cancel(edit self) {
  @drum = @settled
  @gesture = :idle
  @refused = none
}

// Changes the whole outline in one step.
pub fn Bench.reshape(edit self, outline: Outline) {
  @settle()
  @propose(outline)
  @settle()
}

// In the middle of a gesture, this takes back only that gesture.
pub fn Bench.undo(edit self) {
  if @is_idle() { @history.undo(edit @settled) }
  @cancel()
}

pub fn Bench.redo(edit self) {
  @history.redo(edit @settled)
  @cancel()
}
