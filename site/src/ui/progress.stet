// What's kept in the browser between visits.
import json { Json }
import storage
import ../drum/code
import ../drum/drum { Drum }
import ../game/mysteries { Mystery, round_drum }

// `drums` has the code of the player's drum, by the name of the mystery that it's for.
data Progress { solved: List<Text> = [], drums: Map<Text, Text> = Map(), latest: Text = "" }
Progress is Json

live saved = storage.slot("progress", Progress {})

pub fn is_solved(name: Str) -> Bool { @saved.value.solved.has(name) }
pub fn latest_mystery() -> Mystery { Mystery.from_name(@saved.value.latest) else :egg }

pub fn drum_for(name: Str) -> Drum {
  text = @saved.value.drums.get(name) else return round_drum()
  code.decode(text) else round_drum()
}

pub fn keep_drum(name: Str, drum: Drum) {
  text = code.encode(drum.outline)
  @saved.change(it => {
    it.drums[name] = text
    it.latest = name
  })
}

pub fn keep_place(name: Str) { @saved.change(it => it.latest = name) }
pub fn mark_solved(name: Str) { @saved.change(it => it.solved.push(name)) }
