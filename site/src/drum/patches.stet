// Decides whether a net of knots and threads is all one patch.

// Knots are known by their numbers, which count from 0.
pub data Thread { from: Size, to: Size }

pub spec fn is_net(knot_count: Int, threads: [Thread]) -> Bool {
  every thread in threads { thread.from < knot_count and thread.to < knot_count }
}

// A split puts some knots on each side, and no thread runs between the sides. A net is in more than
// one patch exactly when it has a split.
pub spec fn is_split(knot_count: Int, threads: [Thread], sides: [Bool]) -> Bool {
  is_uncut(knot_count, threads, sides) and any knot in 0..knot_count { sides[knot] != sides[0] }
}

pub spec fn is_one_patch(knot_count: Int, threads: [Thread]) -> Bool {
  every sides: List<Bool> { not is_split(knot_count, threads, sides) }
}

pub spec fn is_uncut(knot_count: Int, threads: [Thread], sides: [Bool]) -> Bool {
  sides.size == knot_count and every thread in threads { sides[thread.from] == sides[thread.to] }
}

// No way of choosing sides can part a reached knot from `start` without cutting a thread.
pub spec fn is_tied_to(start: Int, threads: [Thread], reached: [Bool]) -> Bool {
  every sides: List<Bool> {
    if is_uncut(reached.size, threads, sides) {
      every knot in 0..reached.size {
        if reached[knot] { sides[knot] == sides[start] }
      }
    }
  }
}

// Returns each knot's side in a split, or none if the net is one patch.
pub fn find_split(knot_count: Size, threads: [Thread]) -> List<Bool>? {
  require knot_count > 0
  proved require is_net(knot_count, threads)
  claim if result is some(sides) { is_split(knot_count, threads, sides) }
  claim if result is none { is_one_patch(knot_count, threads) }

  reached = piece_around(0, knot_count, threads)
  if reached.has(false) { reached } else { none }
}

// Says of each knot whether threads lead to it from `start`.
pub fn piece_around(start: Size, knot_count: Size, threads: [Thread]) -> List<Bool> {
  proved require start < knot_count and is_net(knot_count, threads)
  claim is_uncut(knot_count, threads, result)
    and result[start]
    and is_tied_to(start, threads, result)

  var reached = List.filled(knot_count, false)
  reached[start] = true
  loop {
    // A knot is only ever reached along a thread, so no split can part it from `start`.
    invariant reached.size == knot_count and reached[start] and is_tied_to(start, threads, reached)

    if not spread(start, threads, edit reached) { return reached }
  }
}

// Follows each thread that has only one end reached. Returns false if there were none. Only the
// proof needs `start`.
fn spread(start: Size, threads: [Thread], edit reached: List<Bool>) -> Bool {
  proved require is_net(reached.size, threads) and start < reached.size
  proved require reached[start] and is_tied_to(start, threads, reached)
  claim reached.size == old reached.size and reached[start] and is_tied_to(start, threads, reached)
  claim result or is_uncut(reached.size, threads, reached)

  var has_spread = false
  for thread in threads {
    if reached[thread.from] != reached[thread.to] {
      reached[thread.from] = true
      reached[thread.to] = true
      has_spread = true
    }
  }

  has_spread
}
