// A browser may still hold work on a gift that was saved under the gift's pitches.
import ../drum/drum { Drum }

// The pitches in such a name may be too high by up to this many cents, and are never too low.
const max_excess = 20

pub fn name_of(hidden: Drum) -> Text { "gift {hidden.modes.map(mode => "{mode.pitch}").join(" ")}" }

// The name that's most likely to be this drum's, if any could be.
pub fn nearest_name(hidden: Drum, names: [Text]) -> Text? {
  (_, name) = try names.filter_map(name => (try excess(name, hidden), name)).min()
  name
}

fn excess(name: Str, hidden: Drum) -> Int? {
  words = (try name.strip_prefix("gift ")).split(' ').list()
  if words.size != hidden.modes.size { return none }

  var total = 0
  for i, mode in hidden.modes {
    named = try words[i].to_int()
    if not (mode.pitch <= named <= mode.pitch + max_excess) { return none }
    total += named - mode.pitch
  }

  total
}
