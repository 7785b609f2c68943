// The buttons that choose a tool, and those that go back to another drum.
import icons { Icon }
import ../drum/shaping { Touch }
import ../game/mysteries { round_drum }
import ./closest
import ./session
import ./tools

pub view Toolbox() {
  // The button is disabled by its own press, and would drop the focus.
  fn bring_back_closest() {
    Window.focus("steps")
    closest.bring_back()
  }

  <div class="toolbox">
    <div role="group" aria-label="Tools">
      for touch in Touch.all {
        <button
          class="plain"
          aria-pressed={tools.touch == touch and not tools.has_pen}
          on.click={tools.use_touch(touch)}
        >
          <Bump width={touch.reach / 48.0}/>{touch.label}
        </button>
      }
      <button class="plain" aria-pressed={tools.has_pen} on.click={tools.use_pen()}>
        <Icon name={icons.pencil}/>"Draw"
      </button>
    </div>
    <div id="steps" role="group" aria-label="Steps" tabindex="-1">
      <button
        class="plain"
        disabled={not session.bench.can_undo()}
        on.click={session.change_bench(it => it.undo())}
      >
        <Icon name={icons.undo_2}/>"Undo"
      </button>
      <button
        class="plain"
        disabled={not session.bench.can_redo()}
        on.click={session.change_bench(it => it.redo())}
      >
        <Icon name={icons.redo_2}/>"Redo"
      </button>
      <button class="plain" on.click={session.change_bench(it => it.reshape(round_drum().outline))}>
        <Icon name={icons.circle}/>"Reset"
      </button>
      <button
        class="plain"
        title={if closest.is_withheld { "By ear, this waits until you've won." } else { none }}
        disabled={not closest.can_bring_back}
        on.click={bring_back_closest()}
      >
        <Icon name={icons.target}/>"Closest"
      </button>
    </div>
  </div>
}

// An icon of the bump that a tug raises.
view Bump(width: F64) {
  <svg class="bump" viewBox="-12 -12 24 24" aria-hidden="true">
    <path d="M-11 7H{-width}C{-width / 2.0} 7 {-width / 2.0} -7 0 -7S{width / 2.0} 7 {width} 7H11"/>
  </svg>
}
