import ./pitch
import ./shapes { bow_tie }

test "a drum comes back from its code exactly" {
  drum = Drum.of(Outline.around_center(angle => 333.3 + 111.1 * (3.0 * angle).sin()))
  expect decode(encode(drum.outline)) == drum
}

test "a code can't bring in an outline that would be refused, or half of a point" {
  expect decode(encode(bow_tie())) is none
  expect decode(encode(Outline.circle(300.0)) + "AAA") is none
  expect decode("") is none
  expect decode("not a drum!") is none
}

test "a code that was cut short is refused, wherever the cut is" {
  whole = encode(Outline.circle(300.0))
  for size in 0..whole.size { expect decode(whole.first_bytes(size)) is none }
}

test "any four corners give a drum that's on the board, or none" (coordinates: [u16; 8]) {
  var bytes: List<u8> = [0, 4]
  for coordinate in coordinates { bytes.put_be16(coordinate) }
  drum = decode(codec.base64_url(bytes)) else return
  expect drum.outline.points.all(point => 50.0 <= point.x <= 950.0 and 50.0 <= point.y <= 950.0)
}

// Each of these is a square of 225 knots, with a thin passage to a row of knots on its right.
const with_three = "AAwBkASwB9AEsAfQB-QJiAfkCYgHqArIB6gKyAgoCYgIKAmICCAH0AggB9AK8AGQCvA"
const with_four = "AAwBkASwB9AEsAfQB-QJiAfkCYgHqAssB6gLLAgoCYgIKAmICCAH0AggB9AK8AGQCvA"

test "a code can bring in a scrap of three knots, which keeps still and gives no tone" {
  drum = decode(with_three) else panic("it was refused")
  for i, hertz in [304.5, 479.5, 479.5, 606.0, 673.0] {
    expect pitch.hertz(drum.modes[i].pitch).is_near(hertz, 1.0)
  }

  for x in [625.0, 650.0, 675.0] {
    expect drum.modes.all(mode => mode.surface.height_at(Point(x, 500.0)) == 0.0)
  }

  expect encode(drum.outline) == with_three
}

test "a code can't bring in a second piece of four knots, or 39 knots and a scrap" {
  expect decode(with_four) is none
  expect decode("AAwCWAcIB9AHCAfQB-QJiAfkCYgHqAoAB6gKAAgoCYgIKAmICCAH0AggB9AImAJYCJg") is none
}
