.studio {
  --board-width: clamp(24rem, 100dvh - 13.25rem, 54rem);
  max-width: calc(var(--board-width) + 41rem);
  margin-inline: auto;
  padding: 1rem 1.5rem;
  background: none;
}

header {
  display: flex;
  flex-wrap: wrap;
  align-items: center;
  gap: 0.75rem 0.5rem;
  margin-bottom: 1rem;
}

hgroup { flex: 1 }
h1 { font-size: min(1.9rem, 6.2vw); line-height: 1.1 }

main {
  display: grid;
  grid-template: "tools bench listening" / auto minmax(0, var(--board-width)) minmax(21rem, 1fr);
  align-items: start;
  gap: 1.25rem;
}

.bench { grid-area: bench; display: grid; gap: 0.5rem }
.bench > .row { align-items: center }
.listening { grid-area: listening; display: grid; gap: 0.75rem }

@media (width < 58rem) {
  .studio { max-width: 38rem; padding-inline: 0.75rem }
  main { grid-template: "mystery" "tools" "bench" "tones" / minmax(0, 1fr); gap: 0.6rem }
  header > :global(.shelf) { order: 1; flex-basis: 100% }
  header > :global(.by-ear) { order: 2 }
  .listening { display: contents }
  .listening > :global(.mystery) { grid-area: mystery }
  .listening > :global(.tones) { grid-area: tones }
}
