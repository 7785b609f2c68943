// A sharp corner can hold a few knots that no thread reaches, since the grid is coarse. A separate
// piece of the net with three knots or fewer is a scrap, and isn't a patch.
import ./patches { Thread, is_net, is_uncut }

// Without cutting a thread, the knot can be put on a side that has three knots or fewer.
pub spec fn is_in_scrap(knot_count: Int, threads: [Thread], knot: Int) -> Bool {
  require is_net(knot_count, threads) and 0 <= knot < knot_count

  any sides: List<Bool> {
    is_uncut(knot_count, threads, sides) and sides[knot] and sides.count(side => side) <= 3
  }
}

pub spec fn knots_in_patches(knot_count: Int, threads: [Thread]) -> List<Int> {
  require is_net(knot_count, threads)

  range_list(0, knot_count).filter(knot => not is_in_scrap(knot_count, threads, knot))
}

// Without cutting a thread, two knots that aren't in scraps can be put on different sides.
pub spec fn has_two_patches(knot_count: Int, threads: [Thread]) -> Bool {
  require is_net(knot_count, threads)

  knots = knots_in_patches(knot_count, threads)
  any sides: List<Bool> {
    is_uncut(knot_count, threads, sides) and any knot in knots { sides[knot] != sides[knots[0]] }
  }
}
