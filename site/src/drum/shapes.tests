// Outlines that several files' tests use.
import ./outline { Outline }
import ./point { Point }

pub fn polygon(corners: [(Int, Int)]) -> Outline {
  Outline.through(corners.map(((x, y)) => Point(F64(x), F64(y))))
}

pub fn rectangle(left: Int, top: Int, width: Int, height: Int) -> Outline {
  polygon([(left, top), (left + width, top), (left + width, top + height), (left, top + height)])
}

pub fn bow_tie() -> Outline { polygon([(100, 300), (900, 700), (900, 300), (100, 700)]) }
