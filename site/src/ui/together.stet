// The buttons that hold a tone of the player's drum together with the mystery's.
import ./by_ear { Answer }
import ./player
import ./session

pub view TogetherButton(tone: Int, children: view()) {
  <button
    class="small together"
    aria-label="Together {tone + 1}"
    aria-pressed={player.paired_tone == tone}
    on.click={player.toggle_pair(tone)}
  >
    children()
  </button>
}

// On a phone the list of tones is out of sight with the board, so its buttons and answers are here.
pub view TogetherStrip() {
  <div class="together-strip">
    for tone in 0..session.readings.size {
      <div>
        <TogetherButton tone={tone}>"Together {tone + 1}"</TogetherButton>
        if session.is_by_ear { <Answer tone={tone}/> }
      </div>
    }
  </div>
}
