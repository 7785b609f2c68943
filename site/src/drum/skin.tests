import math { pi }
import ./edges { Corner, Edge }
import ./shapes { jagged_outline, polygon, rectangle }

test "the nodes inside an outline are knots, and those on it aren't" {
  skin = Skin.inside(rectangle(100, 200, 100, 75))
  places = skin.knots.map(knot => (knot.node.column, knot.node.row))
  expect places == [(5, 9), (6, 9), (7, 9), (5, 10), (6, 10), (7, 10)]
  expect skin.knots.all(knot => knot.stiffness() == 4.0)

  ends = skin.threads.map(thread => (thread.from, thread.to))
  expect ends.sorted() == [(0, 1), (0, 3), (1, 2), (1, 4), (2, 5), (3, 4), (4, 5)]
}

test "a thread that's cut to a fifth of its length is five times as stiff" {
  expect Skin.inside(rectangle(120, 100, 30, 50)).knots.map(knot => knot.stiffness()) == [8.0]
}

test "a slit that's narrower than the grid still cuts the threads that it crosses" {
  slit = polygon([
    (100, 100), (135, 100), (135, 160), (140, 160), (140, 100), (175, 100), (175, 200), (100, 200),
  ])
  skin = Skin.inside(slit)
  expect skin.knots.size == 6
  expect skin.threads.filter(thread => thread.to == thread.from + 1) == [Thread { from: 4, to: 5 }]
}

test "a rim that only touches a thread cuts it from below, and not from above" {
  from_above = polygon([(100, 100), (137, 125), (175, 100), (175, 150), (100, 150)])
  from_below = polygon([(100, 150), (137, 125), (175, 150), (175, 100), (100, 100)])
  expect Skin.inside(from_above).threads == [Thread { from: 0, to: 1 }]
  expect Skin.inside(from_below).threads == []
}

// What follows is a slow model of the net. It looks out from one node at a time, where the code
// counts crossings along whole lines. Its unit is a twentieth, so a rim is 4 thick.
const cell = 500
const directions: List<(Int, Int)> = [(1, 0), (0, 1), (-1, 0), (0, -1)]

fn rim_of(outline: Outline) -> List<Edge> {
  corners = outline.corners().map(corner => Corner { x: 5 * corner.x, y: 5 * corner.y })
  List.filled_by(corners.size, i => Edge { from: corners[i], to: corners[(i + 1) % corners.size] })
}

// How far it is from a node to the rim in one direction, or none if that's more than a cell.
fn distance_to(rim: [Edge], node: Node, direction: (Int, Int)) -> F64? {
  (right, down) = direction
  from = Corner { x: u16(node.column * cell), y: u16(node.row * cell) }
  to = Corner { x: u16((node.column + right) * cell), y: u16((node.row + down) * cell) }
  var nearest: F64? = none
  for edge in rim {
    goes_beyond = if down == 0 {
      max(edge.from.y, edge.to.y) > from.y
    } else {
      max(edge.from.x, edge.to.x) > from.x
    }

    if not goes_beyond or not edge.meets(Edge { from, to }) { continue }

    along = as_point(edge.to) - as_point(edge.from)
    distance =
      along.cross(as_point(edge.from) - as_point(from)) / along.cross(Point(F64(right), F64(down)))
    nearest = min(distance, nearest else distance)
  }

  nearest
}

fn as_point(corner: Corner) -> Point { Point(F64(corner.x), F64(corner.y)) }

// Someone who stands inside and watches the rim go by turns all the way round. They stand just off
// the node, in case the rim has a corner there.
fn surrounds(outline: Outline, node: Node) -> Bool {
  place = node.position() + Point(0.1, 1e-6)
  var turned = 0.0
  for i, point in outline.points {
    (from, to) = (point - place, outline.at(i + 1) - place)
    turned += from.cross(to).atan2(from.dot(to))
  }

  turned.abs() > pi
}

fn expect_knots_of_model(outline: Outline, knots: [Knot]) {
  (rim, (low, high)) = (rim_of(outline), outline.bounds())
  nodes = Set.of(knots.map(knot => knot.node))
  expected = grid.nodes().filter(node => {
    place = node.position()
    if not (low.x <= place.x <= high.x and low.y <= place.y <= high.y) { return false }

    // Rounding decides for a node that's exactly a rim's thickness away.
    distances = directions.filter_map(direction => distance_to(rim, node, direction))
    surrounds(outline, node)
      and distances.all(distance => distance > 4.0 or (distance == 4.0 and nodes.has(node)))
  })

  expect knots.map(knot => knot.node) == expected
}

fn expect_net_of_model(outline: Outline) {
  (skin, rim) = (Skin.inside(outline), rim_of(outline))
  expect_knots_of_model(outline, skin.knots)

  var threads = List<(Int, Int)>()
  for from, knot in skin.knots {
    var stiffness = 0.0
    for direction in directions {
      distance = distance_to(rim, knot.node, direction)
      stiffness += F64(cell) / (distance else F64(cell))
      neighbor = Node { column: knot.node.column + direction.0, row: knot.node.row + direction.1 }
      to = skin.knots.find_where(other => other.node == neighbor) else continue
      if distance is none and from < to { threads.push((from, to)) }
    }

    expect knot.stiffness().is_near(stiffness, 1e-6)
  }

  expect skin.threads.map(thread => (Int(thread.from), Int(thread.to))).sorted() == threads.sorted()
}

test "a jagged outline has the model's knots, threads and stiffnesses" (seed: u64) {
  expect_net_of_model(jagged_outline(seed, 2 + Int(seed % 8)))
}

test "an outline that fills the board has the model's net" {
  expect_net_of_model(each(rectangle(50, 50, 900, 900), Outline.circle(450.0)))
}
