// Outlines that several files' tests use.
import ./outline { Outline }
import ./point { Point }

pub fn polygon(corners: [(Int, Int)]) -> Outline {
  Outline.through(corners.map(((x, y)) => Point(F64(x), F64(y))))
}

pub fn rectangle(left: Int, top: Int, width: Int, height: Int) -> Outline {
  polygon([(left, top), (left + width, top), (left + width, top + height), (left, top + height)])
}

pub fn bow_tie() -> Outline { polygon([(100, 300), (900, 700), (900, 300), (100, 700)]) }

// A large room and a small one, joined by a level passage between those two heights.
pub fn two_rooms(top: Int, bottom: Int) -> Outline {
  polygon([
    (100, 300), (500, 300), (500, top), (600, top), (600, 475), (675, 475),
    (675, 550), (600, 550), (600, bottom), (500, bottom), (500, 700), (100, 700),
  ])
}
