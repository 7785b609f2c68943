// A puzzle is a hidden drum to match, which is either from the shelf or from a friend.
import ../drum/code
import ../drum/drum { Drum }
import ./mysteries { Mystery }
import ./score { Target }

const gift_tone_count = 5
const gift_tolerance = 25

// Progress is saved under `name`. `heading` is shown from the start, and `title` after a match.
pub data Puzzle {
  name: Text,
  heading: Text,
  title: Text,
  clue: Text,
  lesson: Text,
  hidden: Drum,
  target: Target,
  mystery: Mystery?,
}

pub fn Puzzle.from_shelf(mystery: Mystery) -> Puzzle {
  Puzzle {
    name: mystery.name,
    heading: "Mystery {mystery.numeral}",
    title: mystery.title,
    clue: mysteries.clue(mystery),
    lesson: mysteries.lesson(mystery),
    hidden: mystery.drum(),
    target: mystery.target(),
    mystery,
  }
}

pub fn Puzzle.from_friend(hidden: Drum) -> Puzzle {
  Puzzle {
    name: "gift {code.encode(hidden.outline)}",
    heading: "The gift",
    title: "a friend's drum",
    clue: "Someone shaped this one for you to find.",
    lesson: "Five tones leave room for many shapes. How close did yours come?",
    hidden,
    target: Target.of(hidden, gift_tone_count, gift_tolerance),
    mystery: none,
  }
}
