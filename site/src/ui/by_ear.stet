// The controls for playing by ear.
import icons { Icon }
import ../game/score { Verdict }
import ./player
import ./session
import ./winning

table describe(verdict: Verdict) -> Str {
  :low     => "Low"
  :in_tune => "In tune"
  :high    => "High"
}

pub view ByEarSwitch() {
  <label class="by-ear">
    <input
      type="checkbox"
      role="switch"
      checked={session.is_by_ear}
      on.change={session.play_by(if checked { :by_ear } else { :ordinary })}
    />
    "By ear"
  </label>
}

pub view MuteNotice() {
  <div role="status">
    if session.is_by_ear and player.is_muted {
      <p class="alert warning">"Sound is needed to play by ear, and it's muted."</p>
    }
  </div>
}

pub view CheckButton() {
  // The button is disabled by its own press, and would drop the focus.
  fn check() {
    Window.focus("checking")
    winning.check_drum()
  }

  <div id="checking" role="group" aria-label="Checks" tabindex="-1">
    <p role="status">
      <span class="count">{winning.checks.count.with_noun("check", "checks")}</span>
      if winning.answer is some(verdicts) {
        for tone, verdict in verdicts key tone {
          <span class="sr-only">" Tone {tone + 1}: {describe(verdict)}."</span>
        }
      }
    </p>
    <button class="primary" disabled={not winning.can_check} on.click={check()}>
      <Icon name={icons.check}/>"Check my drum"
    </button>
  </div>
}

// This keeps its room while it's empty, so that nothing moves as a drag begins.
pub view Answer(tone: Int) {
  live verdict = winning.answer.map(verdicts => verdicts[tone])

  <span class="answer" class.in-tune={@verdict == :in_tune}>
    if @verdict is some(given) { {describe(given)} }
  </span>
}
