// A sharp corner can hold a few knots that no thread reaches, since the grid is coarse. A separate
// piece of the net with three knots or fewer is a scrap, and isn't a patch.
import ./patches { Thread, is_net, is_one_patch, is_split, is_tied_to, is_uncut, piece_around }

part proofs/scraps

const max_scrap_knots = 3

// Without cutting a thread, the knot can be put on a side that has three knots or fewer.
pub spec fn is_in_scrap(knot_count: Int, threads: [Thread], knot: Int) -> Bool {
  require is_net(knot_count, threads) and 0 <= knot < knot_count

  any sides: List<Bool> {
    is_uncut(knot_count, threads, sides) and sides[knot] and sides.count(side => side) <= 3
  }
}

// The knots that aren't in scraps, in order.
pub spec fn knots_in_patches(knot_count: Int, threads: [Thread]) -> List<Int> {
  require is_net(knot_count, threads)
  claim every knot in result { 0 <= knot < knot_count }
  claim every knot in 0..knot_count {
    result.has(knot) == not is_in_scrap(knot_count, threads, knot)
  }

  claim every later in 0..result.size {
    every earlier in 0..later { result[earlier] < result[later] }
  }

  range_list(0, knot_count).filter(knot => not is_in_scrap(knot_count, threads, knot))
}

// Without cutting a thread, two knots that aren't in scraps can be put on different sides.
pub spec fn has_two_patches(knot_count: Int, threads: [Thread]) -> Bool {
  require is_net(knot_count, threads)

  knots = knots_in_patches(knot_count, threads)
  any sides: List<Bool> {
    is_uncut(knot_count, threads, sides) and any knot in knots { sides[knot] != sides[knots[0]] }
  }
}

pub fn knots_to_keep(knot_count: Size, threads: [Thread]) -> List<Int> {
  proved require is_net(knot_count, threads)
  claim result == knots_in_patches(knot_count, threads)

  var is_in_patch = List.filled(knot_count, false), kept = List<Int>()
  for knot in 0..knot_count {
    invariant is_in_patch.size == knot_count
    invariant every other in 0..knot_count {
      if is_in_patch[other] { not is_in_scrap(knot_count, threads, other) }
    }

    invariant kept
      == range_list(0, knot).filter(other => not is_in_scrap(knot_count, threads, other))

    // A patch is only searched from its first knot, which marks the rest.
    if not is_in_patch[knot] {
      piece = piece_around(knot, knot_count, threads)
      if piece.count(side => side) <= max_scrap_knots { continue }

      proof large_piece_has_no_scrap(knot, threads, piece)
      is_in_patch = List.filled_by(knot_count, other => is_in_patch[other] or piece[other])
    }

    kept.push(knot)
  }

  kept
}

// The threads between the knots that are kept, with each knot numbered by its place among those.
pub spec fn renumbered(kept: [Int], threads: [Thread]) -> List<Thread> {
  threads.filter_map(thread => Thread {
    from: try kept.find(thread.from),
    to: try kept.find(thread.to),
  })
}

pub fn threads_among(kept: [Int], knot_count: Size, threads: [Thread]) -> List<Thread> {
  proved require is_net(knot_count, threads) and kept == knots_in_patches(knot_count, threads)
  claim result == renumbered(kept, threads)

  var places = List<Size?>.filled(knot_count, none)
  for place, knot in kept {
    invariant places.size == knot_count
      and every other in 0..knot_count { places[other] == kept[..place].find(other) }

    places[knot] = place
  }

  threads.filter_map(thread => Thread { from: try places[thread.from], to: try places[thread.to] })
}
