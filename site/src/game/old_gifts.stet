// A browser may still hold work on a gift that was saved under the gift's pitches.
import ../drum/drum { Drum }
import ./puzzle { Puzzle }

// The pitches in such a name may be too high by up to this many cents, and are never too low.
const max_excess = 20

// Lists any such work under the gift's own name too, unless there's newer work. A match is only
// taken from an old name that's exact, since a near one may be another gift's.
pub fn carry_over(gift: Puzzle, edit drums: Map<Text, Text>, edit solved: List<Text>) {
  if solved.has(name_of(gift.hidden)) { solved.push(gift.name) }
  if drums.has(gift.name) { return }
  old_name = nearest_name(gift.hidden, drums.keys()) else return
  drums[gift.name] = drums[old_name]
}

fn name_of(hidden: Drum) -> Text { "gift {hidden.modes.map(mode => "{mode.pitch}").join(" ")}" }

// The name that's most likely to be this drum's, if any could be.
fn nearest_name(hidden: Drum, names: [Text]) -> Text? {
  (_, name) = try names.filter_map(name => (try excess(name, hidden), name)).min()
  name
}

fn excess(name: Str, hidden: Drum) -> Int? {
  words = (try name.strip_prefix("gift ")).split(' ').list()
  if words.size != hidden.modes.size { return none }

  var total = 0
  for i, mode in hidden.modes {
    named = try words[i].to_int()
    if not (mode.pitch <= named <= mode.pitch + max_excess) { return none }
    total += named - mode.pitch
  }

  total
}
