.studio {
  --board-width: clamp(24rem, 100dvh - 13.25rem, 54rem);
  max-width: calc(var(--board-width) + 41rem);
  margin-inline: auto;
  padding: 1rem 1.5rem;
  background: none;
}

header {
  display: flex;
  flex-wrap: wrap;
  align-items: center;
  gap: 0.75rem 0.5rem;
  margin-bottom: 1rem;
}

hgroup { flex: 1 }
h1 { font-size: min(1.9rem, 6.2vw); line-height: 1.1 }

main {
  display: grid;
  grid-template: "tools bench listening" / auto minmax(0, var(--board-width)) minmax(21rem, 1fr);
  align-items: start;
  gap: 1.25rem;
}

.bench { grid-area: bench; display: grid; gap: 0.5rem }
.bench > .row { align-items: center }
.listening { grid-area: listening; display: grid; gap: 0.75rem }

/* All of a phone's layout is in the next two blocks, even for the parts that have their own sheets. */

/* A phone has one column. The largest are only known by their height, when they're on their side. */
@media (width < 58rem), (width < 64rem) and (height < 30rem) {
  .studio { max-width: 38rem; padding-inline: 0.75rem }
  main { grid-template: "mystery" "tools" "bench" "tones" / minmax(0, 1fr); gap: 0.6rem }
  header > :global(.shelf) { order: 1; flex-basis: 100% }
  header > :global(.by-ear) { order: 2 }
  .listening { display: contents }
  .listening > :global(.mystery) { grid-area: mystery }
  .listening > :global(.tones) { grid-area: tones }

  /* The tools share a row. */
  main :global(.toolbox) { flex-flow: row wrap; gap: 0.25rem }
  main :global(.toolbox [role="group"]) { flex: auto; grid-auto-flow: column }
  main :global(.toolbox button) { width: auto; min-width: 2rem; font-size: 0.66rem }

  /* The list of tones is out of sight with the board, so the bench has gauges and Together too. */
  .bench > :global(.gauge-strip), .bench > :global(.together-strip) { display: grid }

  /* The list then needs no Together of its own, and each gauge takes that room. */
  .listening :global(.tones li) { --words-width: 15rem }
  .listening :global(.tones .together) { display: none }
  .listening :global(.tones .gauge) { grid-column-end: -1 }
}

/* On its side, the controls go beside the board, past a clear strip where a swipe scrolls the page. */
@media (33rem <= width < 64rem) and (height < 30rem) {
  .studio {
    --strip-width: 3rem;
    --board-width: clamp(13.75rem, 100% - var(--strip-width) - 15rem, 100svh - 1.5rem);
    max-width: calc(100svh + 28.5rem);
  }

  hgroup { flex-basis: 75% }
  header > :global(.shelf) { flex-basis: 23rem }

  .bench {
    grid-template: auto auto auto 1fr / var(--board-width) minmax(0, 1fr);
    align-items: start;
    column-gap: var(--strip-width);
  }

  .bench > :global(.board) { grid-area: 1 / 1 / -1 }
  .bench > :global(.gauge-strip) { grid-template-columns: 1fr 1fr }
  .bench > .row { justify-content: end; row-gap: 0.25rem }
  .bench :global(.size) { flex-basis: 100% }
  .bench :global(#checking p) { min-width: 0 }
}
