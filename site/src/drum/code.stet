// Writes a drum's outline as text, to be saved or put in a link.
import codec
import ./drum { Drum }
import ./outline { Outline, steps_per_unit }
import ./point { Point }

// The count comes first, so that a link that was cut short isn't read as some other drum.
pub fn encode(outline: Outline) -> Text {
  var bytes = List<u8>()
  bytes.put_be16(u16(outline.points.size))
  for corner in outline.corners() {
    bytes.put_be16(corner.x)
    bytes.put_be16(corner.y)
  }

  codec.base64_url(bytes)
}

// A code holds no tones, so the outline is checked and worked out afresh, like any other.
pub fn decode(code: Str) -> Drum? {
  bytes = try codec.from_base64(code)
  if bytes.size != 2 + 4 * Int(try bytes.be16(0)) { return none }

  var points = List<Point>()
  for at in 2..bytes.size by 4 {
    points.push(Point(F64(try bytes.be16(at)), F64(try bytes.be16(at + 2))) / steps_per_unit)
  }

  Drum.of(Outline.through(points)) catch _ { none }
}
