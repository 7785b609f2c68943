import ./grid { Node }
import ./point { Point }

// How far the skin is lifted at each node of the grid. That's 0 wherever there's no skin.
pub type Surface { heights: List<F64> }

pub fn Surface.flat() -> Surface {
  Surface { heights: List.filled(grid.lines * grid.lines, 0.0) }
}

pub fn Surface.at(self, node: Node) -> F64 { @heights[node.index()] }
pub fn Surface.set(edit self, node: Node, height: F64) { @heights[node.index()] = height }

// Blends the four nodes around a point. Off the board, it's 0.
pub fn Surface.height_at(self, point: Point) -> F64 {
  (x, y) = (point.x / grid.spacing, point.y / grid.spacing)
  column = x.floor().to_int(low: 0, high: grid.lines - 2) else return 0.0
  row = y.floor().to_int(low: 0, high: grid.lines - 2) else return 0.0
  above = Node { column, row }.index()
  below = above + grid.lines
  blend(
    blend(@heights[above], @heights[above + 1], x - F64(column)),
    blend(@heights[below], @heights[below + 1], x - F64(column)),
    y - F64(row),
  )
}

// Points uphill, and is as long as the rise over one unit of the board.
pub fn Surface.slope_at(self, point: Point) -> Point {
  (right, down) = (Point(0.5, 0.0), Point(0.0, 0.5))
  Point(
    @height_at(point + right) - @height_at(point - right),
    @height_at(point + down) - @height_at(point - down),
  )
}

pub fn Surface.add(edit self, other: Surface, amount: F64) {
  for i, height in other.heights { @heights[i] += height * amount }
}

fn blend(from: F64, to: F64, share: F64) -> F64 { from + (to - from) * share }

test "between nodes, the height is blended from those around" {
  var surface = Surface.flat()
  surface.set(Node { column: 4, row: 8 }, 1.0)
  expect surface.height_at(Point(100.0, 200.0)) == 1.0
  expect surface.height_at(Point(106.25, 187.5)) == 0.375
  expect surface.height_at(Point(-5.0, 1000.0)) == 0.0
}
