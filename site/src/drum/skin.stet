// Turns an outline into a net of skin. There's a knot at each node of the grid that's inside the
// outline, and a thread between two neighbors unless the rim comes between them.
import ./grid { Node }
import ./outline { Outline }
import ./patches { Thread, is_net, is_one_patch }
import ./point { Point }
import ./scraps { has_two_patches, knots_in_patches, renumbered, knots_to_keep, threads_among }

// A node this close to the rim counts as part of it.
const rim_thickness = 0.2

// How far it is to the rim in each direction along a line of the grid.
data Room { before: F64, after: F64 }

pub type Knot { pub readonly node: Node, across: Room, down: Room }

pub type Skin { pub readonly knots: List<Knot>, pub readonly threads: List<Thread> }
  claim is_net(@knots.size, @threads)

spec fn joins_just_neighbors(knots: [Knot], threads: [Thread]) -> Bool {
  every from, knot in knots {
    every to, next in knots { threads.has(Thread { from, to }) == knot.leads_to(next) }
  }
}

spec fn go_row_by_row(knots: [Knot]) -> Bool {
  every later in 0..knots.size {
    every earlier in 0..later {
      knots[later].node.index() - knots[earlier].node.index() >= later - earlier
    }
  }
}

pub fn Skin.inside(outline: Outline) -> Skin {
  // No thread is missing, which would part a patch, and none is added, which could join two.
  claim joins_just_neighbors(result.knots, result.threads)

  knots = knots_inside(outline)
  threads = threads_between(knots)
  Skin { knots, threads }
}

// The rim runs between a scrap and the rest, so leaving it out changes no other knot's stiffness.
pub fn Skin.without_scraps(self) -> Skin {
  spec in_patches = knots_in_patches(@knots.size, @threads)
  claim identical(result.knots, in_patches.map(knot => @knots[knot]))
  claim result.threads == renumbered(in_patches, @threads)
  claim is_one_patch(result.knots.size, result.threads)
      == not has_two_patches(@knots.size, @threads) by {
    scraps.same_patches_are_left(@knots.size, @threads)
  }

  // A net that's all one patch is left as it is, and so are its tones.
  claim if is_one_patch(@knots.size, @threads) and @knots.size > 3 { identical(result, self) } by {
    scraps.one_patch_is_left_whole(@knots.size, @threads)
  }

  kept = knots_to_keep(@knots.size, @threads)
  Skin {
    knots: kept.map(knot => @knots[knot]),
    threads: threads_among(kept, @knots.size, @threads),
  }
}

fn knots_inside(outline: Outline) -> List<Knot> {
  claim go_row_by_row(result)

  rows = crossings_by_row(outline.points)
  columns = crossings_by_row(outline.points.map(point => Point(point.y, point.x)))
  var knots = List<Knot>()
  for index, node in grid.nodes() {
    invariant every i, knot in knots { index - knot.node.index() >= knots.size - i }

    across = room_at(node.position().x, rows[node.row]) else continue
    down = room_at(node.position().y, columns[node.column]) else continue
    knots.push(Knot { node, across, down })
  }

  knots
}

// The threads are just those that the search has passed by the time it comes to `from` and `to`.
spec fn has_threads_before(knots: [Knot], threads: [Thread], from: Int, to: Int) -> Bool {
  is_net(knots.size, threads) and every a, knot in knots {
    every b, next in knots {
      threads.has(Thread { from: a, to: b })
        == (knot.leads_to(next) and (b < to or (b == to and a < from)))
    }
  }
}

fn threads_between(knots: [Knot]) -> List<Thread> {
  proved require go_row_by_row(knots)
  claim is_net(knots.size, result) and joins_just_neighbors(knots, result)

  var threads = List<Thread>()
  for to, knot in knots {
    // Knots go row by row, so the one above this is at most a row's length back.
    for from in max(to - grid.lines, 0)..to {
      invariant has_threads_before(knots, threads, from, to)

      if knots[from].leads_to(knot) { threads.push(Thread { from, to }) }
    }
  }

  threads
}

// Whether `next` is just to the right or just below, with no rim in between.
fn Knot.leads_to(self, next: Knot) -> Bool {
  match (next.node.column - @node.column, next.node.row - @node.row) {
    (1, 0) => @across.after > grid.spacing
    (0, 1) => @down.after > grid.spacing
    else => false
  }
}

// Adds up how hard the knot is held from its four sides. A whole thread counts for 1, and one that
// the rim cuts short counts for more. That lets the tones slide as the rim moves between two lines
// of the grid, where they would otherwise jump from line to line.
pub fn Knot.stiffness(self) -> F64 { @across.stiffness() + @down.stiffness() }

fn Room.stiffness(self) -> F64 {
  max(grid.spacing / @before, 1.0) + max(grid.spacing / @after, 1.0)
}

// Returns none if the position is outside the outline, or on it.
fn room_at(position: F64, crossings: [F64]) -> Room? {
  passed = crossings.count(crossing => crossing < position)
  if passed % 2 == 0 { return none }

  room = Room { before: position - crossings[passed - 1], after: crossings[passed] - position }
  if min(room.before, room.after) > rim_thickness { room } else { none }
}

fn crossings_by_row(points: [Point]) -> List<List<F64>> {
  List.filled_by(grid.lines, row => crossings_at(F64(row) * grid.spacing, points))
}

// Where a closed line passes the height `y`, from left to right. There's always an even number.
fn crossings_at(y: F64, points: [Point]) -> List<F64> {
  var crossings = List<F64>()
  for i, from in points {
    to = points[(i + 1) % points.size]
    if (from.y <= y) != (to.y <= y) {
      crossings.push(from.toward(to, (y - from.y) / (to.y - from.y)).x)
    }
  }

  crossings.sort_with((a, b) => a < b)
  crossings
}
