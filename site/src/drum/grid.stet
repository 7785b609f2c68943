// The coarse square grid on which a drum's vibrations are worked out.
import ./point { Point }

// There are this many rows, and as many columns. The outermost lie along the board's edges.
pub const lines = 41
pub const spacing = 25.0

// A place where a row crosses a column.
pub data Node { column: Size, row: Size }

pub fn Node.position(self) -> Point { Point(F64(@column), F64(@row)) * spacing }

// Every node, row by row from the top left.
pub fn nodes() -> List<Node> {
  claim every index, node in result { node.index() == index }

  List.filled_by(lines * lines, index => Node { column: index % lines, row: index / lines })
}

// The node's place in `nodes()`.
pub fn Node.index(self) -> Int { @row * lines + @column }
