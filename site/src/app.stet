import ./ui/board { Board }
import ./ui/caption { Caption }

view Page() {
  <div class="dark studio">
    <header>
      <hgroup>
        <h1>"Draw a Drum's Voice"</h1>
        <p>"Reshape the clay until it sings like a drum that you can only hear."</p>
      </hgroup>
    </header>
    <main>
      <section class="bench" aria-label="Your drum">
        <Board/>
        <Caption/>
      </section>
    </main>
  </div>
}
