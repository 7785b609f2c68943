/* As a container, the list takes the width that it's given, and can't widen the page. */
.tones { container-type: inline-size; display: grid; gap: 0.4rem }

header { display: flex; align-items: baseline; gap: 0.75rem }
h2 { font-size: 1.3rem }
header button { margin-inline-start: auto }
.tally { color: var(--muted-foreground) }
.goal, .throb { color: var(--muted-foreground); font-size: 0.8rem }

ol { --picture-width: 5.2rem; display: grid; gap: 0.3rem; margin: 0; padding: 0; list-style: none }

/* app.css takes Together out of each row on a phone. */
li {
  --tone: var(--ember);
  --words-width: 17rem;
  display: grid;
  grid-template:
    "mode yours verdict wanted"
    "mode gauge gauge together" / auto auto 1fr auto;
  align-items: center;
  column-gap: 0.9rem;
  margin: 0;
  padding: 0.1rem 0.6rem 0.1rem 0.3rem;
  border: 1px solid var(--edge);
  border-radius: 0.8rem;
  background: var(--card);
  font-variant-numeric: tabular-nums;
  white-space: nowrap;
}

li.in-tune { --tone: var(--glaze) }

.yours { grid-area: yours; align-self: end; color: var(--skin); font-weight: 600 }
.verdict { grid-area: verdict; place-self: end; color: var(--tone); font-size: 0.8rem }

/* If the words in a row are very long, its picture gives way. */
.mode {
  grid-area: mode;
  display: grid;
  grid-template-columns: auto minmax(2rem, var(--picture-width));
  align-items: center;
  gap: 0.35rem;
  margin-block: 0.2rem;
  padding: 0.35rem;
  border-radius: 0.6rem;
  transition: background 0.2s;
}

/* A longer list has smaller pictures, so that it stays beside the board. */
ol:has(li:nth-child(4)) { --picture-width: 4.4rem }
ol:has(li:nth-child(5)) { --picture-width: clamp(2rem, (100dvh - 32rem) / 6, 4.4rem) }

.mode:hover { background: var(--edge) }
.mode[aria-pressed="true"] { box-shadow: inset 0 0 0 1px #ecd9b480 }
.mode.sounding { background: color-mix(in srgb, var(--tone) 45%, transparent) }

li > :global(.together) { grid-area: together }

.wanted { grid-area: wanted; border-color: #b9aef033; background: #2c2545; color: var(--veil) }
.wanted:hover { border-color: var(--veil) }
.wanted.sounding { background: var(--veil); color: #1d1638 }

/* The list is this narrow on a phone, and also beside a large board. */
@container (width < 25rem) {
  li {
    grid-template:
      "mode yours wanted"
      "mode verdict wanted"
      "mode gauge together" / auto 1fr auto;
    column-gap: 0.6rem;
    line-height: 1.25;
  }

  .verdict { justify-self: start }
  .mode { grid-template-columns: auto minmax(2rem, min(var(--picture-width), 100cqi - var(--words-width))) }
}

@container (width < 20rem) {
  header { display: grid; grid-template: "title hear" "tally hear" / 1fr auto; align-items: center; row-gap: 0 }
  header button { grid-area: hear }
  h2, .tally { margin-block: 0 }
}

li.by-ear { grid-template: "mode answer wanted together" / auto 1fr auto auto; column-gap: 0.4rem }
