part of edges

spec fn passes_test(a: Edge, b: Edge) -> Bool {
  boxes_overlap(a, b) and a.reaches_line_of(b) and b.reaches_line_of(a)
}

proof fn test_is_exact(a: Edge, b: Edge) {
  claim passes_test(a, b) == share_a_point(a, b)

  prove every shares: Shares {
    if meet_at(a, b, shares) { passes_test(a, b) }
  } by {
    // The same argument is made for each edge.
    meeting_reaches(a, b, shares)
    meeting_reaches(b, a, swapped(shares))
  }

  if passes_test(a, b) {
    if a.side_of(b.from) == a.side_of(b.to) {
      edges_in_line_meet(a, b)
    } else {
      slanting_edges_meet(a, b)
    }
  }
}

spec fn swapped(shares: Shares) -> Shares {
  Shares { first: shares.second, second: shares.first, whole: shares.whole }
}

proof fn along_is_between(from: Int, to: Int, share: Int, whole: Int) {
  require 0 <= share <= whole
  claim min(from, to) * whole <= along(from, to, share, whole) <= max(from, to) * whole
}

// The shared point is on b's line, and is between the ends of both edges.
proof fn meeting_reaches(a: Edge, b: Edge, shares: Shares) {
  require meet_at(a, b, shares)
  claim a.reaches_line_of(b) and boxes_overlap(a, b)

  prove along(b.side_of(a.from), b.side_of(a.to), shares.first, shares.whole) == 0

  along_is_between(b.side_of(a.from), b.side_of(a.to), shares.first, shares.whole)
  along_is_between(a.from.x, a.to.x, shares.first, shares.whole)
  along_is_between(a.from.y, a.to.y, shares.first, shares.whole)
  along_is_between(b.from.x, b.to.x, shares.second, shares.whole)
  along_is_between(b.from.y, b.to.y, shares.second, shares.whole)
}

// Cramer's rule gives the point where their lines cross.
proof fn slanting_edges_meet(a: Edge, b: Edge) {
  require passes_test(a, b) and a.side_of(b.from) != a.side_of(b.to)
  claim share_a_point(a, b)

  spec whole = a.side_of(b.to) - a.side_of(b.from)
  if whole > 0 {
    prove meet_at(a, b, Shares { first: b.side_of(a.from), second: -a.side_of(b.from), whole })
  } else {
    prove meet_at(a, b, Shares {
      first: -b.side_of(a.from),
      second: a.side_of(b.from),
      whole: -whole,
    })
  }
}

proof fn edges_in_line_meet(a: Edge, b: Edge) {
  require passes_test(a, b) and a.side_of(b.from) == a.side_of(b.to)
  claim share_a_point(a, b)

  // They lie along one line and overlap, so an end of one is on the other.
  if spans(a, b.from) {
    end_on_edge_meets(a, b, b.from)
  } else if spans(a, b.to) {
    end_on_edge_meets(a, b, b.to)
  } else {
    end_on_edge_meets(b, a, a.from)
  }
}

spec fn passes(from: Int, to: Int, place: Int) -> Bool {
  from != to and min(from, to) <= place <= max(from, to)
}

spec fn spans(edge: Edge, corner: Corner) -> Bool {
  passes(edge.from.x, edge.to.x, corner.x)
    or passes(edge.from.y, edge.to.y, corner.y)
    or corner == edge.from
}

proof fn end_on_edge_meets(a: Edge, b: Edge, end: Corner) {
  require (end == b.from or end == b.to) and a.side_of(end) == 0 and spans(a, end)
  claim share_a_point(a, b) and share_a_point(b, a)

  (first, whole) = if passes(a.from.x, a.to.x, end.x) {
    ((Int(end.x) - a.from.x).abs(), (Int(a.to.x) - a.from.x).abs())
  } else if passes(a.from.y, a.to.y, end.y) {
    ((Int(end.y) - a.from.y).abs(), (Int(a.to.y) - a.from.y).abs())
  } else {
    (0, 1)
  }

  spec shares = Shares { first, second: if end == b.from { 0 } else { whole }, whole }

  // That end is the shared point, whichever edge is named first.
  prove meet_at(a, b, shares)
  prove meet_at(b, a, swapped(shares))
}
