.pot { --body: var(--clay) }
.pot.glazed { --body: #2fa58f }

polygon {
  fill: none;
  stroke-width: 62;
  stroke-linejoin: round;
  transition: stroke 0.7s;
}

.shadow { stroke: #0004; stroke-width: 74; translate: 8px 30px }
.wall { stroke: color-mix(in oklab, var(--body) 66%, black); translate: 0 18px }
.shine { stroke: color-mix(in oklab, var(--body) 65%, white); translate: -1px -3px }
.rim { stroke: var(--body) }
.lacing { stroke: #f3e3c2; stroke-width: 40; stroke-dasharray: 4 34; opacity: 0.8 }
.hoop { stroke: color-mix(in oklab, var(--body) 52%, black); stroke-width: 14 }
.skin { fill: var(--skin) }

.portrait { display: block; width: 100%; height: auto; overflow: visible }
