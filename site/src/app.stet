import icons { Icon }
import site
import ./ui/board { Board }
import ./ui/caption { Caption }
import ./ui/mystery_card { MysteryCard, Shelf }
import ./ui/player
import ./ui/speaker { Speaker, WebAudioSpeaker }
import ./ui/tones { Tones }
import ./ui/toolbox { SizeSlider, Toolbox }

// The tones are worked out at every move of a drag, so that part runs as Wasm.
const config = site.Config { wasm: ["site/src/algebra/subspace"] }

with Speaker = WebAudioSpeaker {}

view Page() {
  <div class="dark studio">
    <header>
      <hgroup>
        <h1>"Draw a Drum's Voice"</h1>
        <p>"Reshape the clay until it sings like a drum that you can only hear."</p>
      </hgroup>
      <Shelf/>
      <button
        class="ghost icon"
        aria-label="Mute"
        aria-pressed={player.is_muted}
        on.click={player.toggle_mute()}
      >
        <Icon name={if player.is_muted { icons.volume_x } else { icons.volume_2 }}/>
      </button>
    </header>
    <main>
      <Toolbox/>
      <section class="bench" aria-label="Your drum">
        <Board/>
        <SizeSlider/>
        <Caption/>
      </section>
      <div class="listening">
        <MysteryCard/>
        <Tones/>
      </div>
    </main>
  </div>
}
