.together { border-color: #ecd9b433; background: #3a2b22; color: var(--skin) }
.together:hover { border-color: var(--skin) }
.together[aria-pressed="true"] { background: var(--skin); color: #2a1408 }

/* app.css shows this on a phone. */
.together-strip { display: none; grid-template-columns: repeat(3, minmax(0, 1fr)); gap: 0.3rem }
.together-strip > div { display: grid; border-radius: var(--radius); background: var(--card); box-shadow: 0 0 0 1px var(--edge) }
.together-strip .together { min-height: 2.25rem; padding-inline: 0 }
