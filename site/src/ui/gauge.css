.gauge {
  --tone: var(--ember);
  grid-area: gauge;
  position: relative;
  height: 1.2rem;
  background: linear-gradient(#ffffff26 0 0) center / 100% 2px no-repeat;
}

.in-tune { --tone: var(--glaze) }

.notch, .bead { position: absolute; top: 50%; translate: -50% -50% }

.notch {
  left: 50%;
  height: 100%;
  border: 1px solid var(--veil);
  border-radius: 0.25rem;
  background: color-mix(in srgb, var(--veil) 22%, var(--card));
}

.bead {
  width: 0.8rem;
  aspect-ratio: 1;
  border-radius: 50%;
  background: var(--tone);
  box-shadow: 0 0 0.6rem color-mix(in srgb, var(--tone) 70%, transparent);
}

/* Forced colors would drop the backgrounds that a gauge is painted with. */
@media (forced-colors: active) {
  .gauge { forced-color-adjust: none; background-image: linear-gradient(CanvasText 0 0) }
  .notch { border-color: CanvasText; background: Canvas }
  .bead { background: CanvasText; box-shadow: none }
  .in-tune .bead { background: Highlight }
}

/* app.css shows this on a phone. */
.gauge-strip { display: none; grid-template-columns: repeat(3, 1fr); gap: 0.3rem 1rem; padding-inline: 0.5rem }
.numbered { display: grid; grid-template: "number gauge" / auto 1fr; gap: 0.5rem; font-size: 0.8rem }
