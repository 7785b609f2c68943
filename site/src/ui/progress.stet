// What's kept in the browser between visits.
import json { Json }
import storage
import ../drum/code
import ../drum/drum { Drum }
import ../game/checks { Checks }
import ../game/closest { ClosestDrums }
import ../game/mysteries { Mystery, round_drum }
import ../game/old_gifts
import ../game/puzzle { Puzzle }

// `drums` has the code of the player's drum, by the name of the mystery that it's for.
data Progress { solved: List<Text> = [], drums: Map<Text, Text> = Map(), latest: Text = "" }
Progress is Json

// This has a slot of its own, since a tab with an older page would drop it from the other.
data EarProgress { drums: Map<Text, Text> = Map(), checks: Map<Text, Checks> = Map() }
EarProgress is Json

pub type Way = ordinary | by_ear

live saved = storage.slot("progress", Progress {})
live saved_by_ear = storage.slot("progress-by-ear", EarProgress {})
live saved_switch = storage.slot("is-by-ear", false)
live saved_closest = storage.slot("closest", ClosestDrums())

// A notice that this couldn't be saved would give away that the drum had come closer.
live saved_closest_by_ear = storage.slot("closest-by-ear", ClosestDrums(), shows_notice: false)

pub fn checks_for(name: Str) -> Checks { @saved_by_ear.value.checks.get(name) else Checks() }

// A win by ear is an ordinary match too, but not the other way round.
pub fn is_solved(name: Str, way: Way) -> Bool {
  checks_for(name).is_won or (way == :ordinary and @saved.value.solved.has(name))
}

// A match is only taken from an old name that's exact, since a near one may be another gift's.
pub fn is_won(puzzle: Puzzle, way: Way) -> Bool {
  is_solved(puzzle.name, way)
    or (puzzle.mystery is none and is_solved(old_gifts.name_of(puzzle.hidden), way))
}

pub fn latest_mystery() -> Mystery { Mystery.from_name(@saved.value.latest) else :egg }

pub fn latest_way() -> Way {
  if @saved_switch.value { :by_ear } else { :ordinary }
}

pub fn drum_for(puzzle: Puzzle, way: Way) -> Drum {
  text = saved_code(puzzle, way) else return round_drum()
  code.decode(text) else round_drum()
}

fn saved_code(puzzle: Puzzle, way: Way) -> Text? {
  if way == :by_ear { return @saved_by_ear.value.drums.get(puzzle.name) }

  drums = @saved.value.drums
  if drums.has(puzzle.name) or puzzle.mystery is not none { return drums.get(puzzle.name) }
  drums.get(try old_gifts.nearest_name(puzzle.hidden, drums.keys()))
}

pub fn keep_drum(name: Str, way: Way, drum: Drum) {
  text = code.encode(drum.outline)
  match way {
    :ordinary => @saved.change(it => it.drums[name] = text)
    :by_ear => @saved_by_ear.change(it => it.drums[name] = text)
  }

  keep_place(name)
}

pub fn closest_for(puzzle: Puzzle, way: Way) -> Drum? {
  match way {
    :ordinary => @saved_closest.value.get(puzzle)
    :by_ear => @saved_closest_by_ear.value.get(puzzle)
  }
}

// The drum is compared with the newest saved one, so another tab's closer drum isn't lost.
pub fn offer_closest(puzzle: Puzzle, way: Way, drum: Drum) {
  match way {
    :ordinary => @saved_closest.change(it => it.offer(puzzle, drum))
    :by_ear => @saved_closest_by_ear.change(it => it.offer(puzzle, drum))
  }
}

// Work that there was no room for is saved with this, whichever way it was played.
pub fn keep_place(name: Str) {
  @saved.change(it => it.latest = name)
  if @saved_by_ear.has_failed {
    @saved_by_ear.change(_ => {})
  }

  if @saved_closest.has_failed {
    @saved_closest.change(_ => {})
  }

  if @saved_closest_by_ear.has_failed {
    @saved_closest_by_ear.change(_ => {})
  }
}

pub fn keep_way(way: Way) { @saved_switch.set(way == :by_ear) }
pub fn mark_solved(name: Str) { @saved.change(it => it.solved.push(name)) }

// Adds to the newest saved count, so no other tab's check is lost. Returns whether this one wins.
pub fn record_check(puzzle: Puzzle, drum: Drum) -> Bool {
  @saved_by_ear.change(
    it => it.checks.get_or_insert(puzzle.name, Checks()).record(drum, puzzle.target)
  )
}
