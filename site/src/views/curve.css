/* The drawing is flipped, so that a greater chance is higher up. */
svg { position: absolute; width: 100%; height: 100%; overflow: visible; scale: 1 -1 }
.covered { color: var(--covered) }
.beyond { color: var(--beyond) }
polygon { fill: currentColor; opacity: 0.15 }

polyline, line {
  fill: none;
  stroke: currentColor;
  stroke-width: 2.5;
  stroke-linejoin: round;
  vector-effect: non-scaling-stroke;
}

.bare { color: var(--bare); stroke-width: 1.25 }
.dot { color: var(--foreground); stroke-width: 10; stroke-linecap: round }
