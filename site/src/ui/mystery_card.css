.shelf { display: flex; gap: 0.25rem; flex: 0 1 23rem }

.shelf button {
  position: relative;
  flex: 1;
  display: grid;
  place-items: center;
  min-width: 0;
  aspect-ratio: 1;
  padding: 0.15rem;
  border: 1px solid var(--edge);
  border-radius: 0.7rem;
  background: var(--card);
  color: var(--muted-foreground);
  font-family: var(--font-heading);
}

.shelf button:hover { color: white }

.shelf button[aria-pressed="true"] {
  border-color: var(--veil);
  background: #352d55;
  color: white;
}

.ear {
  position: absolute;
  inset: auto -0.15rem -0.3rem auto;
  display: grid;
  padding: 0.12rem;
  border-radius: 50%;
  background: var(--glaze);
  color: #10302a;
}

.ear :global(svg) { width: 0.8rem; height: 0.8rem }

.mystery {
  display: grid;
  grid-template-columns: minmax(0, min(6.5rem, 20vw)) 1fr;
  align-items: center;
  gap: 1rem;
  padding: 0.8rem 1rem;
  border: 1px solid #b9aef033;
  border-radius: 1.25rem;
  background: linear-gradient(135deg, #2c2545, #211b2c);
}

h2 { font-size: 1.3rem }
.clue { margin-block: 0.1rem 0.6rem; color: #d3cbf2; font: italic 1rem/1.25 var(--font-heading) }

.veil text { fill: #e6e0ff; font: 30px var(--font-heading); text-anchor: middle }

.hear { border: none; background: var(--veil); color: #1d1638; font-weight: 600 }
.hear:hover { background: #cfc6fa }

@media (prefers-reduced-motion: no-preference) {
  .ringing { transform-origin: 50% 85%; animation: ring 0.16s ease-in-out infinite alternate }
}

@keyframes ring { to { scale: 1.02 0.96 } }
