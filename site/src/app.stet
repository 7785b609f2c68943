import icons { Icon }
import site
import widgets/shortcuts { Command, Listener }
import widgets/toasts { ToastList }
import ./ui/advice { HintButton }
import ./ui/board { Board }
import ./ui/by_ear { ByEarSwitch, CheckButton, MuteNotice }
import ./ui/caption { Caption }
import ./ui/gauge { GaugeStrip }
import ./ui/giving { GiveButton }
import ./ui/mystery_card { MysteryCard, Shelf }
import ./ui/player
import ./ui/saving  // Nothing calls this. Its tasks start with the page.
import ./ui/session
import ./ui/size_slider { SizeSlider }
import ./ui/speaker { Speaker, WebAudioSpeaker }
import ./ui/tips { Tips }
import ./ui/together { TogetherStrip }
import ./ui/tones { Tones }
import ./ui/toolbox { Toolbox }
import ./ui/unveiling { Unveiling }
import ./ui/winning

// The tones are worked out at every move of a drag, so that part runs as Wasm.
const config = site.Config { wasm: ["site/src/algebra/subspace", "site/src/algebra/inertia"] }

with Speaker = WebAudioSpeaker {}

// No handler can play a note that isn't scored, since every note goes through a proved function.
claim never uses Speaker.strike except [player.sound_chord]
claim never uses Speaker.hum except [player.sound_chord]
claim never uses Speaker.hold except [player.sound_pair]

type Shortcut = undo | redo | let_go

live commands = [
  Command { id: Shortcut.undo, label: "Undo", keys: "mod+z" },
  Command { id: Shortcut.redo, label: "Redo", keys: "mod+shift+z" },
  Command { id: Shortcut.let_go, label: "Let go", keys: "escape" },
]

var listener = Listener()

fn press_key(event: KeyEvent) {
  shortcut = @listener.press(event, @commands) else return
  match shortcut {
    :undo => session.change_bench(it => it.undo())
    :redo => session.change_bench(it => it.redo())
    :let_go => session.change_bench(it => it.cancel())
  }
}

view Page() {
  <div class="dark studio" on.keydown={press_key(event)}>
    <header>
      <hgroup>
        <h1>"Draw a Drum's Voice"</h1>
        <p>"Reshape the clay until it sings like a drum that you can only hear."</p>
      </hgroup>
      <Shelf/>
      <ByEarSwitch/>
      <GiveButton/>
      <button
        class="ghost icon"
        aria-label="Mute"
        aria-pressed={player.is_muted}
        on.click={player.toggle_mute()}
      >
        <Icon name={if player.is_muted { icons.volume_x } else { icons.volume_2 }}/>
      </button>
    </header>
    <MuteNotice/>
    <main>
      <Toolbox/>
      <section class="bench" aria-label="Your drum">
        if not session.is_by_ear { <GaugeStrip/> }
        <Board/>
        <div class="row">
          <SizeSlider/>
          if session.is_by_ear { <CheckButton/> } else { <HintButton/> }
        </div>
        <TogetherStrip/>
        <Caption/>
      </section>
      <div class="listening">
        <MysteryCard/>
        <Tones/>
        <Tips/>
      </div>
    </main>
    if winning.is_unveiling { <Unveiling/> }
    <ToastList/>
  </div>
}
