// Paints a drum's skin on a canvas. It's warm where it has risen, and cool where it has sunk.
import browser
import ../drum/grid { Node }
import ../drum/outline { Outline }
import ../drum/point { Point }
import ../drum/surface { Surface }

data Color { red: F64, green: F64, blue: F64 }
Color is vector

const resting = Color { red: 236.0, green: 217.0, blue: 180.0 }
const risen = Color { red: 247.0, green: 128.0, blue: 52.0 }
const sunken = Color { red: 52.0, green: 128.0, blue: 168.0 }

// Slopes that face the top left are lit by this much.
const lighting = 22.0

// How far up the screen a thread is drawn when the skin is at its highest.
const lift = 24.0

// `swatch` has one pixel for each node of the grid, and is stretched over the skin.
pub type Brush { pen: CanvasRenderingContext2D, swatch: OffscreenCanvasRenderingContext2D }

pub fn Brush.on(canvas: HTMLCanvasElement) -> Brush? {
  pen = try canvas.get_context("2d")
  Brush { pen, swatch: try OffscreenCanvas(grid.lines, grid.lines).get_context("2d") }
}

// Wipes the canvas, and has it show the square of the board with that middle and width.
pub fn Brush.start(self, middle: Point, width: F64) {
  pixels = F64(@pen.canvas.width)
  @pen.reset_transform()
  @pen.clear_rect(0, 0, pixels, pixels)
  @pen.scale(pixels / width, pixels / width)
  @pen.translate(width / 2.0 - middle.x, width / 2.0 - middle.y)
}

// Wipes off whatever is outside the outline. Without a GPU, that's much faster than clipping.
pub fn Brush.trim_to(self, outline: Outline) {
  @pen.begin_path()
  for point in outline.points { @pen.line_to(point.x, point.y) }
  @pen.global_composite_operation = :destination_in
  @pen.fill_style = "black"
  @pen.fill()
  @pen.global_composite_operation = :source_over
}

pub fn Brush.paint_skin(self, surface: Surface) {
  var bytes = List<u8>()
  for node in grid.nodes() {
    color = color_at(surface, node)
    for part in [color.red, color.green, color.blue, 255.0] {
      bytes.push(u8(part.to_int_clamped(0, 255)))
    }
  }

  @swatch.put_image_data(ImageData(Uint8ClampedArray(bytes), grid.lines), 0, 0)
  (edge, width) = (-grid.spacing / 2.0, F64(grid.lines) * grid.spacing)
  @pen.draw_image(@swatch.canvas, edge, edge, width, width)
}

fn color_at(surface: Surface, node: Node) -> Color {
  height = surface.at(node)
  tint = if height > 0.0 { risen } else { sunken }
  slope = surface.slope_at(node.position())
  (resting + (tint - resting) * (1.3 * height.abs()).tanh())
    * (1.0 + lighting * (slope.x / 2.0 + slope.y))
}

pub fn Brush.paint_threads(self, surface: Surface) {
  @pen.stroke_style = "#4a2a1840"
  for line in 0..grid.lines {
    @paint_thread(surface, List.filled_by(grid.lines, column => Node { column, row: line }))
    @paint_thread(surface, List.filled_by(grid.lines, row => Node { column: line, row }))
  }
}

fn Brush.paint_thread(self, surface: Surface, nodes: [Node]) {
  @pen.begin_path()
  for node in nodes {
    @pen.line_to(node.position().x, node.position().y - lift * surface.at(node))
  }

  @pen.stroke()
}

pub fn Brush.paint_sand(self, grains: [Point]) {
  @pen.fill_style = "#34190cc0"
  for grain in grains { @pen.fill_rect(grain.x - 1.5, grain.y - 1.5, 3, 3) }
}
