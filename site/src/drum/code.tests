import ./shapes { bow_tie }

test "a drum comes back from its code exactly" {
  drum = Drum.of(Outline.around_center(angle => 333.3 + 111.1 * (3.0 * angle).sin()))
  expect decode(encode(drum.outline)) == drum
}

test "a code can't bring in an outline that would be refused, or half of a point" {
  expect decode(encode(bow_tie())) is none
  expect decode(encode(Outline.circle(300.0)) + "AAA") is none
  expect decode("") is none
  expect decode("not a drum!") is none
}

test "a code that was cut short is refused, wherever the cut is" {
  whole = encode(Outline.circle(300.0))
  for size in 0..whole.size { expect decode(whole.first_bytes(size)) is none }
}

test "any four corners give a drum that's on the board, or none" (coordinates: [u16; 8]) {
  var bytes: List<u8> = [0, 4]
  for coordinate in coordinates { bytes.put_be16(coordinate) }
  drum = decode(codec.base64_url(bytes)) else return
  expect drum.outline.points.all(point => 50.0 <= point.x <= 950.0 and 50.0 <= point.y <= 950.0)
}
