// The shelf of mystery drums, and the card for the one that's being matched.
import icons { Icon }
import ../game/mysteries { Mystery }
import ../game/puzzle { Puzzle }
import ./player
import ./pottery { Portrait }
import ./progress
import ./session
import ./winning

pub view Shelf() {
  <nav class="shelf" aria-label="Mystery drums">
    for mystery in Mystery.all {
      <ShelfButton mystery={mystery} is_solved={session.work.solved.has(mystery.name)}/>
    }
    if session.gift is some(gift) {
      has_ear = progress.is_won_by_ear(gift.name)
      <button
        class="plain"
        aria-label="{gift.heading}{if has_ear { ", matched by ear" } else { "" }}"
        aria-pressed={session.puzzle.name == gift.name}
        on.click={session.choose(gift)}
      >
        <Icon name={icons.gift}/>
        if has_ear { <Ear/> }
      </button>
    }
  </nav>
}

view ShelfButton(mystery: Mystery, is_solved: Bool) {
  has_ear = progress.is_won_by_ear(mystery.name)
  standing = if has_ear { ", matched by ear" } else if is_solved { ", matched" } else { "" }

  <button
    class="plain"
    aria-label="Mystery {mystery.numeral}{standing}"
    aria-pressed={session.puzzle.mystery == mystery}
    on.click={session.choose(Puzzle.from_shelf(mystery))}
  >
    if is_solved { <Portrait outline={mystery.outline()}/> } else { {mystery.numeral} }
    if has_ear { <Ear/> }
  </button>
}

view Ear() {
  <span class="ear"><Icon name={icons.ear}/></span>
}

pub view MysteryCard() {
  <section class="mystery" aria-label="The mystery drum">
    if winning.is_solved { <Portrait outline={session.puzzle.hidden.outline}/> } else { <Veil/> }
    <div>
      <h2>
        {session.puzzle.heading}
        if winning.is_solved { " was {session.puzzle.title}" }
      </h2>
      <p class="clue">{session.puzzle.clue}</p>
      <button class="hear" on.click={player.recite(:mystery)}>
        <Icon name={icons.ear}/>"Hear the mystery"
      </button>
    </div>
  </section>
}

// The same cloth covers every mystery, so it gives nothing away.
view Veil() {
  <svg
    class="veil"
    class.ringing={player.sounding?.singer == :mystery}
    viewBox="0 0 100 100"
    role="img"
    aria-label="A drum under a cloth"
  >
    <ellipse cx="50" cy="82" rx="46" ry="9" fill="#0005"/>
    <path
      d="M17 32C17 16 83 16 83 32C85 50 88 64 95 78C86 86 80 77 72 84S58 81 49 87S35 80 27 84S13 84 5 78C12 64 15 50 17 32Z"
      fill="#5d519c"
    />
    <path
      d="M26 42Q25 64 19 82L27 84Q29 62 26 42M74 42Q72 64 72 84L80 81Q76 62 74 42"
      fill="#463c7d"
    />
    <ellipse cx="50" cy="31" rx="33" ry="12" fill="#7d70c2"/>
    <text x="50" y="74">"?"</text>
  </svg>
}
