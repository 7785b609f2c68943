// Decides whether a net of knots and threads is all one patch.

// Knots are known by their numbers, which count from 0.
pub data Thread { from: Size, to: Size }

pub spec fn is_net(knot_count: Int, threads: [Thread]) -> Bool {
  every thread in threads { thread.from < knot_count and thread.to < knot_count }
}

// A split puts some knots on each side, and no thread runs between the sides. A net is in more than
// one patch exactly when it has a split.
pub spec fn is_split(knot_count: Int, threads: [Thread], sides: [Bool]) -> Bool {
  is_uncut(knot_count, threads, sides) and any knot in 0..knot_count { sides[knot] != sides[0] }
}

pub spec fn is_one_patch(knot_count: Int, threads: [Thread]) -> Bool {
  every sides: List<Bool> { not is_split(knot_count, threads, sides) }
}

pub spec fn is_uncut(knot_count: Int, threads: [Thread], sides: [Bool]) -> Bool {
  sides.size == knot_count and every thread in threads { sides[thread.from] == sides[thread.to] }
}

// No way of choosing sides can part a reached knot from knot 0 without cutting a thread.
spec fn is_tied_to_first(threads: [Thread], reached: [Bool]) -> Bool {
  every sides: List<Bool> {
    if is_uncut(reached.size, threads, sides) {
      every knot in 0..reached.size {
        if reached[knot] { sides[knot] == sides[0] }
      }
    }
  }
}

// Returns each knot's side in a split, or none if the net is one patch.
pub fn find_split(knot_count: Size, threads: [Thread]) -> List<Bool>? {
  require knot_count > 0
  proved require is_net(knot_count, threads)
  claim if result is some(sides) { is_split(knot_count, threads, sides) }
  claim if result is none { is_one_patch(knot_count, threads) }

  var reached = List.filled(knot_count, false)
  reached[0] = true
  loop {
    // A knot is only ever reached along a thread, so no split can part it from knot 0.
    invariant reached.size == knot_count and reached[0] and is_tied_to_first(threads, reached)

    if not spread(threads, edit reached) { break }
  }

  if reached.has(false) { reached } else { none }
}

// Follows each thread that has only one end reached. Returns false if there were none.
fn spread(threads: [Thread], edit reached: List<Bool>) -> Bool {
  proved require is_net(reached.size, threads) and is_tied_to_first(threads, reached)
  proved require reached.size > 0 and reached[0]
  claim reached.size == old reached.size and reached[0] and is_tied_to_first(threads, reached)
  claim result or is_uncut(reached.size, threads, reached)

  var has_spread = false
  for thread in threads {
    if reached[thread.from] != reached[thread.to] {
      reached[thread.from] = true
      reached[thread.to] = true
      has_spread = true
    }
  }

  has_spread
}
