// The controls for playing by ear.
import ./player
import ./session

pub view ByEarSwitch() {
  <label class="by-ear">
    <input
      type="checkbox"
      role="switch"
      checked={session.is_by_ear}
      on.change={session.play_by(if checked { :by_ear } else { :ordinary })}
    />
    "By ear"
  </label>
}

pub view MuteNotice() {
  <div role="status">
    if session.is_by_ear and player.is_muted {
      <p class="alert warning">"Sound is needed to play by ear, and it's muted."</p>
    }
  </div>
}
