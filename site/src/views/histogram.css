.bars { position: absolute; inset: 0; display: flex }

.bar {
  flex: 1;
  display: flex;
  flex-direction: column;
  justify-content: end;
}

.bar > div { margin-inline: 7%; transition: height var(--glide) }
.pointed { background: color-mix(in oklab, var(--foreground) 8%, transparent) }
.covered { background: var(--covered) }
.beyond { background: var(--beyond) }

/* The drawing is flipped, so that a greater chance is higher up. It lies behind the bars, so that
   it never cuts across one. */
svg { position: absolute; width: 100%; height: 100%; overflow: visible; scale: 1 -1 }

.bare {
  fill: none;
  stroke: var(--bare);
  stroke-opacity: 0.55;
  vector-effect: non-scaling-stroke;
}
