// The controls for playing by ear.
import ./session

pub view ByEarSwitch() {
  <label class="by-ear">
    <input
      type="checkbox"
      role="switch"
      checked={session.is_by_ear}
      on.change={session.play_by(if checked { :by_ear } else { :ordinary })}
    />
    "By ear"
  </label>
}
