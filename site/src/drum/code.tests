import ./shapes { bow_tie }

test "a drum comes back from its code exactly" {
  drum = Drum.of(Outline.around_center(angle => 333.3 + 111.1 * (3.0 * angle).sin()))
  expect decode(encode(drum.outline)) == drum
}

test "a code can't bring in an outline that would be refused, or half of a point" {
  expect decode(encode(bow_tie())) is none
  expect decode(encode(Outline.circle(300.0)) + "AAA") is none
  expect decode("") is none
  expect decode("not a drum!") is none
}

test "any bytes give a drum that's on the board, or none" (bytes: List<u8>) {
  drum = decode(codec.base64_url(bytes)) else return
  expect drum.outline.points.all(point => 50.0 <= point.x <= 950.0 and 50.0 <= point.y <= 950.0)
}
