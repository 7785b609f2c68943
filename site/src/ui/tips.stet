// The rules of thumb that a new player needs.
pub view Tips() {
  <section class="tips" aria-label="Tips">
    <p><strong>"Make it larger"</strong>" and every tone falls by the same step."</p>
    <p><strong>"Pinch a waist"</strong>" and the two lowest tones draw together."</p>
    <p>
      <strong>"Pull out a lobe"</strong>" and the tones that move most beside it fall furthest."
    </p>
    <p><strong>"Press a picture"</strong>" to hear that tone, and watch it in slow motion."</p>
  </section>
}
