// The buttons that hold a tone of the player's drum together with the mystery's.
import ./player
import ./session

pub view TogetherButton(tone: Int, children: view()) {
  <button
    class="small together"
    aria-label="Together {tone + 1}"
    aria-pressed={session.paired_tone == tone}
    on.click={player.toggle_pair(tone)}
  >
    children()
  </button>
}

// On a phone the list of tones is out of sight with the board, so its buttons are here instead.
pub view TogetherStrip() {
  <div class="together-strip">
    for tone in 0..session.readings.size {
      <TogetherButton tone={tone}>"Together {tone + 1}"</TogetherButton>
    }
  </div>
}
