// Draws a drum's clay, inside an <svg> that has the board's coordinates.
import ../drum/outline { Outline, board_size }
import ../drum/point { Point }

pub fn svg_points(points: [Point]) -> Text { points.map(point => "{point.x},{point.y}").join(" ") }

// Each layer is a wide stroke along the outline. The skin covers their inner halves.
pub view Pot(outline: Outline, is_glazed: Bool = false) {
  live points = svg_points(outline.points)

  <g class="pot" class.glazed={is_glazed}>
    <polygon class="shadow" points={@points}/>
    <polygon class="wall" points={@points}/>
    <polygon class="shine" points={@points}/>
    <polygon class="rim" points={@points}/>
    <polygon class="lacing" points={@points}/>
    <polygon class="hoop" points={@points}/>
    <polygon class="skin" points={@points}/>
  </g>
}

// A glazed drum by itself. All are drawn to one scale, since a drum's size is part of its voice.
pub view Portrait(outline: Outline) {
  <svg class="portrait" viewBox="0 0 {board_size} {board_size}" aria-hidden="true">
    <Pot outline={outline} is_glazed={true}/>
  </svg>
}
