// Remembers the closest drum that the player has had for each puzzle.
import json { Json }
import ../drum/code
import ../drum/drum { Drum }
import ./puzzle { Puzzle }

// `codes` has the code of each drum, by the name of its puzzle.
pub type ClosestDrums { codes: Map<Text, Text> = Map() }
pub ClosestDrums is Json

pub fn ClosestDrums.new() -> ClosestDrums { ClosestDrums {} }

// This is none if no drum has been kept, or if it can't be read.
pub fn ClosestDrums.get(self, puzzle: Puzzle) -> Drum? { code.decode(try @codes.get(puzzle.name)) }

pub fn ClosestDrums.offer(edit self, puzzle: Puzzle, drum: Drum) {
  spec target = puzzle.target
  spec is_kept =
    (old self).get(puzzle) is some(kept) and target.distance_to(kept) <= target.distance_to(drum)

  claim if is_kept {
    identical(self, old self)
  } else {
    @codes.get(puzzle.name) == code.encode(drum.outline)
  }

  // No other puzzle's drum is touched, and a drum that matches is never lost to one that doesn't.
  claim every name: Text {
    name == puzzle.name or @codes.get(name) == (old @codes).get(name)
  }

  claim if (old self).get(puzzle) is some(kept) and target.is_matched_by(kept) {
    identical(self, old self) or target.is_matched_by(drum)
  }

  if puzzle.target.is_new_closest(drum, @get(puzzle)) {
    @codes[puzzle.name] = code.encode(drum.outline)
  }
}
