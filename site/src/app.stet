import ./ui/board { Board }
import ./ui/caption { Caption }
import ./ui/mystery_card { MysteryCard, Shelf }
import ./ui/tones { Tones }

view Page() {
  <div class="dark studio">
    <header>
      <hgroup>
        <h1>"Draw a Drum's Voice"</h1>
        <p>"Reshape the clay until it sings like a drum that you can only hear."</p>
      </hgroup>
      <Shelf/>
    </header>
    <main>
      <section class="bench" aria-label="Your drum">
        <Board/>
        <Caption/>
      </section>
      <div class="listening">
        <MysteryCard/>
        <Tones/>
      </div>
    </main>
  </div>
}
