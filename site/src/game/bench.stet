// The drum that's being worked on, with the gesture that's under way and the steps to undo.
import extra/undo { History }
import ../drum/drum { Drum, Refusal }
import ../drum/outline { Outline, on_board }
import ../drum/point { Point }
import ../drum/shaping { Touch }

part proofs/bench

const max_undo_steps = 100

// The ends of Size's track, unless the drum needs more.
const usual_smallest = 200
const usual_largest = 900

// A stroke ignores any move that's shorter than this.
const stroke_step = 5.0

// `reshaping` replaces the whole outline at once, so it's over within the call that begins it.
pub type Gesture =
  | idle
  | tugging(from: Point, held: Int, touch: Touch)
  | drawing(stroke: List<Point>)
  | sizing
  | nudging
  | reshaping

pub data Refused { outline: Outline, reason: Refusal }
pub data SizeRange { smallest: Int, largest: Int }

// A drum at rest, which is what Undo and Redo bring back. `original` is its outline as it was last
// shaped by anything but Size. Size always scales that, since an outline's points are rounded, and
// scaling a scaled one would add up the errors.
pub type Version { pub readonly drum: Drum, original: Outline }

// `drum` follows a gesture as it goes, and `settled` is the version from before the gesture began.
// While an outline is refused, `drum` stays as the last one that was accepted.
pub type Bench {
  pub readonly drum: Drum,
  pub readonly settled: Version,
  pub readonly gesture: Gesture = :idle,
  pub readonly refused: Refused? = none,
  history: History<Version>,
}
  // Between gestures, the drum that's heard and scored is the one that's saved.
  claim if @gesture is :idle { identical(@drum, @settled.drum) }
  claim @history.max_steps == max_undo_steps

pub fn Bench.new(drum: Drum) -> Bench {
  claim identical(result.drum, drum) and result.is_at_rest()
  claim not result.can_undo() and not result.can_redo()

  history = History<Version>.new(max_steps: max_undo_steps)
  Bench { drum, settled: Version { drum, original: drum.outline }, history }
}

pub fn Bench.is_idle(self) -> Bool { @gesture is :idle }
pub fn Bench.can_undo(self) -> Bool { @history.can_undo() }
pub fn Bench.can_redo(self) -> Bool { @history.can_redo() }

// The ends of Size's track. They hold still during a drag of it.
pub fn Bench.size_range(self) -> SizeRange {
  claim result.smallest <= @drum.outline.size() <= result.largest

  // A drag can fill the board, and can come back to the drum as it was shaped.
  filling = shaping.largest_exact_size(@settled.original).ceil().to_int_clamped()
  largest = max(usual_largest, filling)
  var smallest = min(usual_smallest, @settled.original.size())

  // If a drag begins below that, the end stays where it began, and doesn't follow the drum up.
  smallest = min(smallest, @settled.drum.outline.size())

  // An arrow can go past an end, which then follows it.
  size = @drum.outline.size()
  SizeRange { smallest: min(smallest, size), largest: max(largest, size) }
}

spec fn Bench.is_at_rest(self) -> Bool { @is_idle() and @refused is none }

// Nothing has changed that taking back the gesture, undoing or redoing would lead to.
spec fn Bench.has_steps_of(self, other: Bench) -> Bool {
  identical(@settled, other.settled) and identical(@history, other.history)
}

// Every new outline comes through here.
fn Bench.propose(edit self, outline: Outline) {
  proved require not @is_idle()
  claim @has_steps_of(old self) and identical(@gesture, old @gesture)
  claim (@refused is none) == (Drum.of(outline) returns _)
  claim if @refused is none {
    identical(@drum.outline, outline)
  } else {
    identical(@drum, old @drum)
  }

  @drum = Drum.of(outline) catch reason {
    @refused = Refused { outline, reason }
    return
  }

  @refused = none
}

// Takes hold of the rim where it's nearest to `from`.
pub fn Bench.start_tug(edit self, from: Point, touch: Touch) {
  @start(:tugging(from, @drum.outline.nearest_to(from), touch))
}

pub fn Bench.start_drawing(edit self, from: Point) { @start(:drawing([on_board(from)])) }

fn Bench.start(edit self, take gesture: Gesture) {
  claim identical(@drum, old @drum) and identical(@settled.drum, old @drum)
  claim if old @is_idle() { @has_steps_of(old self) }

  if not @is_idle() { @settle() }
  @gesture = gesture
  @refused = none
}

pub fn Bench.move_to(edit self, place: Point) {
  claim @has_steps_of(old self) and @is_idle() == old @is_idle()
  claim if @refused is not none { identical(@drum, old @drum) }

  // The rest of a drag that has been taken back does nothing.
  claim if old @is_idle() { identical(self, old self) }

  match edit @gesture {
    :tugging(from, held, touch) => {
      grip = @settled.drum.outline.at(held)
      shift = on_board(grip + place - from) - grip
      @propose(shaping.tugged(@settled.drum.outline, held, touch, shift))
    }
    :drawing(stroke) => {
      next = on_board(place)
      if next.distance_to(stroke[stroke.size - 1]) >= stroke_step { stroke.push(next) }
    }
    :idle | :sizing | :nudging | :reshaping => {}
  }
}

pub fn Bench.start_resizing(edit self) {
  claim @gesture is :sizing and identical(@drum, old @drum) and identical(@settled.drum, old @drum)

  @start(:sizing)
}

pub fn Bench.resize(edit self, size: Int) {
  claim @has_steps_of(old self) and identical(@gesture, old @gesture)
  claim if @refused is not none { identical(@drum, old @drum) }

  // The rest of a drag that has been taken back does nothing.
  claim if old @is_idle() { identical(self, old self) }

  if @gesture is :sizing { @propose(shaping.at_size(@settled.original, size)) }
}

pub fn Bench.start_nudging(edit self) { @start(:nudging) }

// Tugs one point of the rim, from where the last nudge left it.
pub fn Bench.nudge(edit self, held: Int, touch: Touch, to: Point) {
  claim @has_steps_of(old self) and identical(@gesture, old @gesture)
  claim if @refused is not none { identical(@drum, old @drum) }

  // The rest of a hold that has been taken back does nothing.
  claim if old @is_idle() { identical(self, old self) }

  if @gesture is not :nudging { return }
  @propose(shaping.tugged(@drum.outline, held, touch, on_board(to) - @drum.outline.at(held)))
}

// Ends the gesture, and keeps what it has made. A refusal stays, so that it can be read.
pub fn Bench.finish(edit self) {
  claim @is_idle()
  claim if @refused is not none or old @gesture is not :drawing(_) { identical(@drum, old @drum) }

  if @gesture is :drawing(stroke) { @propose(shaping.from_stroke(stroke)) }
  @settle()
}

fn Bench.settle(edit self) {
  if @drum.outline != @settled.drum.outline {
    @history.record(@settled)
    if @gesture is not :sizing { @settled.original = @drum.outline }
  }

  @settled.drum = @drum
  @gesture = :idle
}

// Ends the gesture, and takes back what it has made.
pub fn Bench.cancel(edit self) {
  claim @is_at_rest() and identical(@drum, old @settled.drum) and @has_steps_of(old self)

  @drum = @settled.drum
  @gesture = :idle
  @refused = none
}

// Changes the whole outline in one step.
pub fn Bench.reshape(edit self, outline: Outline) {
  claim (@refused is none) == (Drum.of(outline) returns _) and @is_idle()
  claim if @refused is none { identical(@drum.outline, outline) }
  claim if @refused is not none { identical(@drum, old @drum) }

  @start(:reshaping)
  @propose(outline)
  @settle()
}

// In the middle of a gesture, this takes back only that gesture.
pub fn Bench.undo(edit self) {
  claim @is_at_rest()
  claim if not old @is_idle() or not old @can_undo() { @has_steps_of(old self) }

  was_idle = @is_idle()
  @cancel()
  if was_idle and @history.undo(edit @settled) { @drum = @settled.drum }
}

// In the middle of a gesture, this takes that back first.
pub fn Bench.redo(edit self) {
  claim @is_at_rest()
  claim if not old @can_redo() { @has_steps_of(old self) }

  @cancel()
  if @history.redo(edit @settled) { @drum = @settled.drum }
}
