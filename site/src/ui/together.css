.together { border-color: #ecd9b433; background: #3a2b22; color: var(--skin) }
.together:hover { border-color: var(--skin) }
.together[aria-pressed="true"] { background: var(--skin); color: #2a1408 }
