// The rules that span several calls. Each is written like a test, and is proved for every bench.
part of bench

// However far a tug has gone, taking it back gives the drum from before it, and loses no step.
pub fn cancel_takes_back_a_tug(
  first: Bench,
  from: Point,
  touch: Touch,
  path: [Point],
) -> ProofOnly<Bool> {
  claim result

  var bench = first
  bench.start_tug(from, touch)
  spec started = bench
  for place in path { bench.move_to(place) }

  bench.cancel()
  proof_only(identical(bench.drum, first.drum) and bench.has_steps_of(started))
}

// Whichever gesture is begun, the earlier steps are all still there, and there's no new one.
pub fn beginning_keeps_the_steps(first: Bench, from: Point, touch: Touch) -> ProofOnly<Bool> {
  require first.is_idle()
  claim result

  var tugging = first, drawing = first, sizing = first, nudging = first
  tugging.start_tug(from, touch)
  drawing.start_drawing(from)
  sizing.start_resizing()
  nudging.start_nudging()
  proof_only(every bench in [tugging, drawing, sizing, nudging] { bench.has_steps_of(first) })
}

// A gesture that changes the outline is one step to undo, and any other gesture is none.
pub fn undo_takes_back_a_gesture(first: Bench) -> ProofOnly<Bool> {
  claim result

  var bench = first
  bench.finish()
  if bench.drum.outline == first.settled.drum.outline {
    return proof_only(identical(bench.history, first.history))
  }

  spec is_latest_step = bench.can_undo() and not bench.can_redo()
  bench.undo()
  proof_only(is_latest_step and identical(bench.drum, first.settled.drum))
}

pub fn undo_takes_back_a_reshaping(first: Bench, outline: Outline) -> ProofOnly<Bool> {
  claim result

  var bench = first
  bench.reshape(outline)
  spec has_changed = bench.drum.outline != first.drum.outline
  bench.undo()
  proof_only(if has_changed { identical(bench.drum, first.drum) })
}

// A drum that has been on the bench is never refused when it's put back, and has the same tones.
pub fn reshaping_brings_back_a_drum(first: Bench, drum: Drum) -> ProofOnly<Bool> {
  claim result

  var bench = first
  bench.reshape(drum.outline)
  proof_only(bench.is_at_rest() and identical(bench.drum, drum))
}

pub fn redo_takes_back_an_undo(first: Bench) -> ProofOnly<Bool> {
  require first.is_idle() and first.can_undo()
  claim result

  var bench = first
  bench.undo()
  bench.redo()
  proof_only(identical(bench.drum, first.drum) and bench.has_steps_of(first))
}

pub fn undo_takes_back_a_redo(first: Bench) -> ProofOnly<Bool> {
  require first.can_redo()
  claim result

  var bench = first
  bench.redo()
  bench.undo()
  proof_only(identical(bench.drum, first.settled.drum) and bench.has_steps_of(first))
}

// However often Size has been moved, and whether or not each move was kept, the next one gives just
// what it would have given at first.
pub fn many_resizings_are_as_one(first: Bench, moves: [(Int, Bool)], last: Int) -> ProofOnly<Bool> {
  require first.is_idle()
  claim result

  var once = first, often = first
  for (size, is_kept) in moves {
    invariant often.is_idle() and identical(often.settled.original, first.settled.original)

    often.start_resizing()
    often.resize(size)
    if is_kept { often.finish() } else { often.cancel() }
  }

  once.start_resizing()
  once.resize(last)
  often.start_resizing()
  often.resize(last)
  proof_only(
    if once.refused is none {
      often.refused is none and identical(often.drum, once.drum)
    } else {
      often.refused is not none
    }
  )
}
