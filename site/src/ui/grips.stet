// Which hands are down, and which gesture each may end. No other file finishes a gesture.
//
// A hand's gesture can also be over before it lets go. Escape, Undo, Redo, Hint and a change of
// tool, puzzle or way of playing take it back. Beginning another, or replacing the outline, keeps
// it as a step.
import ../game/bench { Gesture }
import ./session
import ./tools

// A pointer on the board, a drag of Size, or a held key.
pub type Grip = pointer(id: Int) | slider | key(name: Text)

// A grip lasts until it's let go, even if its gesture is over, so that the rest of that drag or
// hold doesn't begin another.
var down = List<Grip>()

pub live has_pointer = @down.any(grip => grip is :pointer(_))
pub live key_grip = @down.first_where(grip => grip is :key(_))

// By the time that a hand lets go, the gesture on the bench may be one that another has begun.
table may_end(grip: Grip, gesture: Gesture) -> Bool {
  _           | :idle               => false
  :pointer(_) | _                   => true
  :slider     | :sizing             => true
  :key(_)     | :sizing or :nudging => true
  _           | _                   => false
}

fn are_same_kind(a: Grip, b: Grip) -> Bool {
  (a, b) is (:pointer(_), :pointer(_)) | (:slider, :slider) | (:key(_), :key(_))
}

pub fn is_down(grip: Grip) -> Bool { @down.has(grip) }

// Only the latest grip of each kind counts, so letting go of an earlier key doesn't end its hold.
pub fn take_hold(grip: Grip) {
  @down.retain(other => not are_same_kind(other, grip))
  @down.push(grip)
}

pub fn let_go(grip: Grip, is_interrupted: Bool = false) {
  @down.retain(other => other != grip)
  if not may_end(grip, session.bench.gesture) { return }

  if is_interrupted {
    session.change_bench(it => it.cancel())
  } else if grip is :pointer(_) {
    finish_on_board()
  } else {
    session.change_bench(it => it.finish())
  }
}

// A drawing that's made with the keys has no grip, so Enter calls this to close it.
pub fn finish_on_board() {
  session.change_bench(it => it.finish())

  // Once a drawing is accepted, the next thing to do is to tug it.
  if session.bench.refused is none { tools.put_down_pen() }
}
