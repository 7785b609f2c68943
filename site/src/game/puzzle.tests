import ../drum/outline { Outline }
import ../drum/shapes { rectangle }

// Tones can't tell these drums apart, so a name that rests on the calculation fails here.
test "two gifts share a name just if they have the same outline" (columns: u8, rows: u8) {
  (width, height) = (200 + 25 * Int(columns % 3), 200 + 25 * Int(rows % 3))
  outlines: List<Outline> = [
    rectangle(100, 100, width, height),
    rectangle(100, 100, height, width),
    rectangle(125, 100, width, height),
  ]
  gifts = outlines.map(outline => Puzzle.from_friend(Drum.of(outline)))
  for a in gifts {
    for b in gifts {
      expect (a.name == b.name) == (a.hidden.outline == b.hidden.outline)
    }
  }
}
