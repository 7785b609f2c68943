/* The dots are the nodes of the grid, of which there's one every 2.5% of the board. */
.board {
  position: relative;
  aspect-ratio: 1;
  border-radius: 1.25rem;
  background: radial-gradient(#ffffff1c 1px, transparent 1.5px) 50% 50% / 2.5% 2.5%, #00000030;
  box-shadow: inset 0 0 0 1px var(--edge);
}

/* Forced colors drop the shadow that marks the edge. */
@media (forced-colors: active) {
  .board { outline: 2px solid CanvasText; outline-offset: -2px }
}

svg {
  position: absolute;
  inset: 0;
  width: 100%;
  overflow: visible;
  border-radius: inherit;
  touch-action: none;
  user-select: none;
}

.can-grip { cursor: grab }
.can-grip:active { cursor: grabbing }

#board * { pointer-events: none }

#board-keys {
  position: absolute;
  inset: 0.6rem 1rem auto;
  color: var(--skin);
  text-align: center;
  pointer-events: none;
}

#board:not(:focus-visible) { outline: none }
#board:not(:focus-visible) + #board-keys, #board:not(:focus-visible) .spot { display: none }

.follower { fill: white; stroke: #3b1d10; stroke-width: 1 }
.hand { fill: white; stroke: #3b1d10; stroke-width: 5 }
.spot { fill: #3b1d10; fill-opacity: 0.6; stroke: white; stroke-width: 6 }

.drawing { cursor: crosshair }
.drawing > :global(:not(#board, #board-keys)) { filter: brightness(0.3) }

.stroke, .closing { stroke: var(--ember); stroke-linecap: round; stroke-linejoin: round }
.stroke { fill: none; stroke-width: 14 }
.closing { fill: #ecd9b433; stroke-width: 6; stroke-dasharray: 0 16 }

.refused {
  fill: #ff3b3b26;
  fill-rule: evenodd;
  stroke: var(--fault);
  stroke-width: 6;
  stroke-dasharray: 14 10;
  stroke-linejoin: round;
}

.cut-off { fill: #e5252f }
