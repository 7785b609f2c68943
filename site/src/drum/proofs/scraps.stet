part of scraps

proof fn large_piece_has_no_scrap(start: Int, threads: [Thread], piece: [Bool]) {
  require is_net(piece.size, threads)
    and 0 <= start < piece.size
    and is_tied_to(start, threads, piece)
  require piece.count(side => side) > 3
  claim every knot in 0..piece.size {
    if piece[knot] { not is_in_scrap(piece.size, threads, knot) }
  }

  // Whichever side has `start` has all of its piece.
  prove every sides: List<Bool> {
    if is_uncut(piece.size, threads, sides) and sides[start] { sides.count(side => side) > 3 }
  }
}

// Leaving out the scraps neither joins two patches nor parts one.
pub proof fn same_patches_are_left(knot_count: Size, threads: [Thread]) {
  require is_net(knot_count, threads)

  spec kept = knots_in_patches(knot_count, threads)
  spec left = renumbered(kept, threads)
  claim is_one_patch(kept.size, left) == not has_two_patches(knot_count, threads)

  prove every sides: List<Bool> {
    if is_uncut(knot_count, threads, sides) and any knot in kept { sides[knot] != sides[kept[0]] } {
      not is_one_patch(kept.size, left)
    }
  } by {
    prove is_split(kept.size, left, kept.map(knot => sides[knot]))
  }

  prove every sides: List<Bool> {
    if is_split(kept.size, left, sides) { has_two_patches(knot_count, threads) }
  } by {
    split_was_there_before(knot_count, threads, sides)
  }
}

proof fn split_was_there_before(knot_count: Size, threads: [Thread], sides: [Bool]) {
  require is_net(knot_count, threads)

  spec kept = knots_in_patches(knot_count, threads)

  require is_split(kept.size, renumbered(kept, threads), sides)

  claim has_two_patches(knot_count, threads)

  // The scraps can all go on one side, since no thread runs between them and a knot that's kept.
  spec whole =
    range_list(0, knot_count).map(knot => kept.find(knot) is some(place) and sides[place])
  prove every thread in threads {
    is_in_scrap(knot_count, threads, thread.from) == is_in_scrap(knot_count, threads, thread.to)
  }

  prove every thread in threads { kept.has(thread.from) == kept.has(thread.to) }
  prove is_uncut(knot_count, threads, whole)
  prove every place, knot in kept { whole[knot] == sides[place] }
}

pub proof fn one_patch_is_left_whole(knot_count: Size, threads: [Thread]) {
  require is_net(knot_count, threads) and is_one_patch(knot_count, threads) and knot_count > 3

  spec all = range_list(0, knot_count)
  claim knots_in_patches(knot_count, threads) == all and renumbered(all, threads) == threads

  prove every knot in all { not is_in_scrap(knot_count, threads, knot) }
  keeping_all_renumbers_none(knot_count, threads)
}

proof fn keeping_all_renumbers_none(knot_count: Size, threads: [Thread]) {
  require is_net(knot_count, threads)
  claim renumbered(range_list(0, knot_count), threads) == threads

  prove every knot in 0..knot_count {
    range_list(0, knot_count)[knot] == knot and range_list(0, knot_count).find(knot) == knot
  }

  if threads.size > 0 {
    keeping_all_renumbers_none(knot_count, threads[..threads.size - 1])
  }
}
