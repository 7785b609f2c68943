// The buttons that hold a tone of the player's drum together with the mystery's.
import icons { Icon }
import ./player
import ./session

pub view TogetherButton(tone: Int) {
  <button
    class="small together"
    aria-label="Together, tone {tone + 1}"
    aria-pressed={session.paired_tone == tone}
    on.click={player.toggle_pair(tone)}
  >
    <Icon name={icons.audio_waveform}/>"Together"
  </button>
}
