// Decides whether two straight edges cross or touch. It works in whole numbers, so it's exact.
part proofs/edges

pub data Corner { x: u16, y: u16 }
pub data Edge { from: Corner, to: Corner }

// Two fractions of `whole`, which say how far to go along each of two edges.
pub spec data Shares { first: Int, second: Int, whole: Int }

// One coordinate of the point that's `share / whole` of the way along, multiplied by `whole`.
spec fn along(from: Int, to: Int, share: Int, whole: Int) -> Int {
  from * (whole - share) + to * share
}

spec fn meet_at(a: Edge, b: Edge, shares: Shares) -> Bool {
  (first, second, whole) = (shares.first, shares.second, shares.whole)
  whole > 0
    and 0 <= first <= whole
    and 0 <= second <= whole
    and along(a.from.x, a.to.x, first, whole) == along(b.from.x, b.to.x, second, whole)
    and along(a.from.y, a.to.y, first, whole) == along(b.from.y, b.to.y, second, whole)
}

pub spec fn share_a_point(a: Edge, b: Edge) -> Bool {
  any shares: Shares { meet_at(a, b, shares) }
}

pub fn Edge.meets(self, other: Edge) -> Bool {
  claim result == share_a_point(self, other) by { test_is_exact(self, other) }

  boxes_overlap(self, other) and @reaches_line_of(other) and other.reaches_line_of(self)
}

fn boxes_overlap(a: Edge, b: Edge) -> Bool {
  ranges_overlap(a.from.x, a.to.x, b.from.x, b.to.x)
    and ranges_overlap(a.from.y, a.to.y, b.from.y, b.to.y)
}

fn ranges_overlap(a: u16, b: u16, c: u16, d: u16) -> Bool {
  max(a, b) >= min(c, d) and max(c, d) >= min(a, b)
}

fn Edge.reaches_line_of(self, other: Edge) -> Bool {
  (start, end) = (other.side_of(@from), other.side_of(@to))
  min(start, end) <= 0 <= max(start, end)
}

// This is positive on one side of the edge's line, negative on the other, and 0 on the line.
fn Edge.side_of(self, corner: Corner) -> Int {
  (Int(@to.x) - @from.x) * (Int(corner.y) - @from.y)
    - (Int(@to.y) - @from.y) * (Int(corner.x) - @from.x)
}
