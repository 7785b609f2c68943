// Chooses the notes to play. They're made from the readings that are scored, and from nothing else.
import ../drum/drum { Drum }
import ../drum/point { Point }
import ./score { Reading }

pub type Singer = yours | mystery

// The volumes of notes that are played together add up to 1 at most.
pub data Note { pitch: Int, volume: F64 }

// `strengths` says how hard each tone is set ringing, from -1 to 1.
pub fn chord(readings: [Reading], singer: Singer, strengths: [F64]) -> List<Note> {
  require strengths.size == readings.size
  claim result.size == readings.size
  claim if singer == :yours {
    every i, note in result { note.pitch == readings[i].pitch }
  }

  claim if singer == :mystery {
    every i, note in result { note.pitch == readings[i].wanted }
  }

  total = max(strengths.sum(strength => strength.abs()), 1.5)
  List.filled_by(readings.size, i => Note {
    pitch: if singer == :yours { readings[i].pitch } else { readings[i].wanted },
    volume: strengths[i].abs() / total,
  })
}

// One tone of the player's drum and then the same tone of the mystery, to be held together.
pub fn pair(reading: Reading) -> List<Note> {
  claim result.size == 2 and result[0].pitch == reading.pitch and result[1].pitch == reading.wanted
  claim if reading.pitch != reading.wanted { result[0].volume > 0.0 and result[1].volume > 0.0 }

  // Two waves of one pitch could be out of step, and would then cancel for as long as they're held.
  claim if reading.pitch == reading.wanted { result[0].volume == 0.0 and result[1].volume > 0.0 }

  (yours, mystery) = if reading.gap() == 0 { (0.0, 1.0) } else { (0.5, 0.5) }
  [Note { pitch: reading.pitch, volume: yours }, Note { pitch: reading.wanted, volume: mystery }]
}

// Both drums are struck in this same way, so that two that match sound alike whatever their shapes.
pub fn even_strike(tone_count: Size) -> List<F64> {
  List.filled_by(tone_count, tone => 0.8 - 0.08 * F64(tone))
}

pub fn one_tone(tone_count: Size, chosen: Int) -> List<F64> {
  List.filled_by(tone_count, tone => if tone == chosen { 1.0 } else { 0.0 })
}

// A tap wakes each tone by as much as that tone moves the skin at that spot.
pub fn tap(tone_count: Size, drum: Drum, spot: Point) -> List<F64> {
  drum.modes[..tone_count].map(mode => mode.surface.height_at(spot))
}
