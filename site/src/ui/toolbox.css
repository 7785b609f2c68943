/* app.css lays these out in a row on a phone. */
.toolbox { grid-area: tools; display: flex; flex-direction: column; gap: 0.5rem }

[role="group"] {
  display: grid;
  padding: 0.2rem;
  border: 1px solid var(--edge);
  border-radius: 0.9rem;
  background: var(--card);
}

button {
  display: grid;
  justify-content: stretch;
  justify-items: center;
  gap: 0.2rem;
  width: 3.5rem;
  padding: 0.55rem 0;
  border-radius: 0.7rem;
  color: var(--skin);
  font-size: 0.72rem;
}

button:enabled:hover { background: var(--edge) }
button:disabled { opacity: 0.35 }
button:enabled[aria-pressed="true"] { background: var(--ember); color: #2a1408 }
button :global(svg) { width: 1.35rem; height: 1.35rem }

.bump { fill: none; stroke: currentColor; stroke-width: 2; stroke-linecap: round }
