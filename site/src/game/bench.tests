import ../drum/shapes { bow_tie }
import ./mysteries { round_drum }

fn held_on_the_right() -> Bench {
  var bench = Bench(round_drum())
  bench.start_tug(Point(810.0, 500.0), :thumb)
  bench
}

fn right_edge(bench: Bench) -> F64 { bench.drum.outline.at(0).x }

test "a drag of several moves is one step to undo and redo" {
  var bench = held_on_the_right()
  for x in [850.0, 900.0, 870.0] { bench.move_to(Point(x, 500.0)) }
  bench.finish()
  expect right_edge(bench) == 860.0

  bench.undo()
  expect bench.drum == round_drum() and not bench.can_undo()
  bench.redo()
  expect right_edge(bench) == 860.0
}

test "a press that doesn't move leaves nothing to undo" {
  var bench = held_on_the_right()
  bench.finish()
  expect not bench.can_undo()
}

test "a tug stops at the edge of the board" {
  var bench = held_on_the_right()
  bench.move_to(Point(4000.0, 500.0))
  expect right_edge(bench) == 950.0 and bench.drum.outline.at(1).x < 950.0
}

test "pushing through the far side is refused, and the last good drum is kept" {
  var bench = held_on_the_right()
  bench.move_to(Point(510.0, 500.0))
  bench.move_to(Point(100.0, 500.0))
  bench.finish()
  expect bench.refused?.reason == :crossed and right_edge(bench) == 500.0
}

test "a refusal lifts when the rim is brought back" {
  var bench = held_on_the_right()
  bench.move_to(Point(100.0, 500.0))
  bench.move_to(Point(610.0, 500.0))
  expect bench.refused is none and right_edge(bench) == 600.0
}

test "undoing in the middle of a drag ends the drag, and keeps the step before it" {
  var bench = Bench(round_drum())
  bench.reshape(Outline.circle(200.0))
  bench.start_tug(Point(700.0, 500.0), :thumb)
  bench.move_to(Point(800.0, 500.0))
  bench.undo()
  bench.move_to(Point(900.0, 500.0))
  bench.finish()
  expect bench.drum.outline == Outline.circle(200.0)
}

type Step =
  | tug(u8, u8, Touch)
  | draw(u8, u8)
  | move(u8, u8)
  | start_resizing
  | resize(u8)
  | start_nudging
  | nudge(u8, u8)
  | finish
  | cancel
  | undo
  | redo

fn place(x: u8, y: u8) -> Point { Point(F64(x), F64(y)) * 4.0 }

test "after any steps in any order, undoing everything gives the first drum" (steps: [Step; 8]) {
  first = Drum.of(Outline.circle(110.0))
  var bench = Bench(first)
  for step in steps {
    match step {
      :tug(x, y, touch) => bench.start_tug(place(x, y), touch)
      :draw(x, y) => bench.start_drawing(place(x, y))
      :move(x, y) => bench.move_to(place(x, y))
      :start_resizing => bench.start_resizing()
      :resize(size) => bench.resize(size)
      :start_nudging => bench.start_nudging()
      :nudge(x, y) => bench.nudge(0, :palm, place(x, y))
      :finish => bench.finish()
      :cancel => bench.cancel()
      :undo => bench.undo()
      :redo => bench.redo()
    }
  }

  for _ in 0..=steps.size { bench.undo() }
  expect bench.drum == first
}

test "the last hundred steps can be undone, and no more" {
  var bench = Bench(Drum.of(Outline.circle(100.0)))
  for radius in 101..=201 { bench.reshape(Outline.circle(F64(radius))) }
  for radius in reverse 101..=200 {
    bench.undo()
    expect bench.drum.outline == Outline.circle(F64(radius))
  }

  expect not bench.can_undo()
}

// Each of these ends with the rim let go.
type Deed = reshape | resize | be_refused | press | escape | undo_midway | redo_midway | undo | redo

// Returns whether it should have made a new drum. Each `turn` gives another size.
fn perform(edit bench: Bench, deed: Deed, turn: Int) -> Bool {
  size = 200 + 4 * turn
  if deed is :resize | :escape | :undo_midway | :redo_midway {
    bench.start_resizing()
    bench.resize(size)
  }

  if deed is :press { bench.start_tug(Point {}, :palm) }
  match deed {
    :reshape => bench.reshape(Outline.circle(F64(size) / 2.0))
    :be_refused => bench.reshape(bow_tie())
    :resize | :press => bench.finish()
    :escape => bench.cancel()
    :undo | :undo_midway => bench.undo()
    :redo | :redo_midway => bench.redo()
  }

  deed is :reshape | :resize
}

test "undo and redo walk along a plain list of the drums that were made" (deeds: [Deed; 16]) {
  var drums: List<Drum> = [Drum.of(Outline.circle(95.0))], current = 0
  var bench = Bench(drums[0])
  for turn, deed in deeds {
    if perform(edit bench, deed, turn) {
      expect bench.drum != drums[current]
      current += 1
      drums = drums[..current] + [bench.drum]
    }

    if deed is :undo { current = max(current - 1, 0) }
    if deed is :redo | :redo_midway { current = min(current + 1, drums.size - 1) }
    expect bench.drum == drums[current]
    expect (bench.can_undo(), bench.can_redo()) == (current > 0, current < drums.size - 1)
  }
}

fn slide(edit bench: Bench, size: Int) {
  bench.start_resizing()
  bench.resize(size)
  bench.finish()
}

// Each point is within half a unit of where it would be if the first outline were scaled exactly.
fn has_shape_of(outline: Outline, first: Outline, size: Int) -> Bool {
  (middle, first_middle) = (outline.square_around().0, first.square_around().0)
  for i, point in first.points {
    exact = middle + (point - first_middle) * (F64(size) / first.exact_size())
    if outline.at(i).distance_to(exact) > 0.5 { return false }
  }

  outline.points.size == first.points.size
}

// None of these leaves the drum changed.
type Pause = nothing | press | escape | refusal | undone_size | undone_tug | undo_and_redo

fn pause(edit bench: Bench, kind: Pause) {
  grip = copy bench.drum.outline.at(0)
  match kind {
    :nothing => {}
    :press => {
      bench.start_tug(grip, :palm)
      bench.finish()
    }
    :escape => {
      bench.start_resizing()
      bench.resize(333)
      bench.cancel()
    }
    :refusal => bench.reshape(bow_tie())
    :undone_size => {
      slide(edit bench, 333)
      bench.undo()
    }
    :undone_tug => {
      bench.start_tug(grip, :palm)
      bench.move_to(grip + Point(20.0, 0.0))
      bench.finish()
      bench.undo()
    }
    :undo_and_redo => {
      bench.undo()
      bench.redo()
    }
  }
}

test "however Size is moved, a drum has the shape that one drag gives it" (
  lobes: u8,
  moves: [(i8, Pause); 8],
) {
  set_time_limit(120s)
  first = Outline.around_center(angle => 120.0 + 20.0 * (F64(lobes % 6) * angle + 1.0).sin())
  var bench = Bench(round_drum()), size = 250
  bench.reshape(first)
  for (change, kind) in moves {
    size += Int(change) % 6
    slide(edit bench, size)
    pause(edit bench, kind)
    expect has_shape_of(bench.drum.outline, first, size)
  }

  var once = Bench(Drum.of(first))
  slide(edit once, 400)
  slide(edit bench, 400)
  expect bench.drum == once.drum
}
