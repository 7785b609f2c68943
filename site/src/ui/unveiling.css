.unveiling { width: 46rem; max-width: calc(100vw - 1.5rem); background: var(--card); text-align: center }
.unveiling > * { margin-block: 0 }

.banner { color: var(--glaze); font-size: 0.8rem; letter-spacing: 0.14em; text-transform: uppercase }
.by-ear { color: var(--glaze); font-weight: 600 }
h2 { font-size: 2.2rem }

.drums { display: flex; justify-content: center; gap: 1rem }

figure { flex: 0 1 17rem; margin: 0.75rem 0 0 }
figcaption { display: grid; margin-top: 0.5rem }
strong { color: var(--skin) }

.lesson { max-width: 36rem; margin: 1rem auto; color: var(--skin); font: 1.1rem/1.4 var(--font-heading) }
.choices { display: flex; flex-wrap: wrap; justify-content: center; gap: 0.5rem }

@media (prefers-reduced-motion: no-preference) {
  figure + figure { animation: unveil 0.9s ease-out }
}

@keyframes unveil { from { filter: blur(2rem); scale: 0.7 } }
