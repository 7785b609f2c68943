// What's kept in the browser between visits.
import json { Json }
import storage
import ../drum/code
import ../drum/drum { Drum }
import ../game/mysteries { Mystery, round_drum }
import ../game/old_gifts
import ../game/puzzle { Puzzle }

// `drums` has the code of the player's drum, by the name of the mystery that it's for.
data Progress { solved: List<Text> = [], drums: Map<Text, Text> = Map(), latest: Text = "" }
Progress is Json

live saved = storage.slot("progress", Progress {})

pub fn is_solved(name: Str) -> Bool { @saved.value.solved.has(name) }

// A match is only taken from an old name that's exact, since a near one may be another gift's.
pub fn is_won(puzzle: Puzzle) -> Bool {
  is_solved(puzzle.name) or (puzzle.mystery is none and is_solved(old_gifts.name_of(puzzle.hidden)))
}

pub fn latest_mystery() -> Mystery { Mystery.from_name(@saved.value.latest) else :egg }

pub fn drum_for(puzzle: Puzzle) -> Drum {
  text = saved_code(puzzle) else return round_drum()
  code.decode(text) else round_drum()
}

fn saved_code(puzzle: Puzzle) -> Text? {
  drums = @saved.value.drums
  if drums.has(puzzle.name) or puzzle.mystery is not none { return drums.get(puzzle.name) }
  drums.get(try old_gifts.nearest_name(puzzle.hidden, drums.keys()))
}

pub fn keep_drum(name: Str, drum: Drum) {
  text = code.encode(drum.outline)
  @saved.change(it => {
    it.drums[name] = text
    it.latest = name
  })
}

pub fn keep_place(name: Str) { @saved.change(it => it.latest = name) }
pub fn mark_solved(name: Str) { @saved.change(it => it.solved.push(name)) }
