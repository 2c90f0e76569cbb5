.frame {
  position: relative;
  height: 11.5rem;
  margin: 1.6rem 1rem 1.6rem 2.6rem;
  font-size: 0.75rem;
  color: var(--muted-foreground);
  touch-action: pan-y;
  user-select: none;
}

.frame, li { print-color-adjust: exact }

.level { position: absolute; inset-inline: 0; border-top: 1px solid var(--border) }
.level span { position: absolute; right: calc(100% + 0.4rem); translate: 0 -50% }
.mark { position: absolute; top: calc(100% + 0.25rem); translate: -50% }

.reserve-line {
  position: absolute;
  inset-block: -1.3rem 0;
  border-left: 2px solid var(--foreground);
  transition: left var(--glide);
}

.reserve-line span {
  position: absolute;
  padding: 0 0.45rem;
  border-radius: 0 4px 4px 0;
  background: var(--foreground);
  color: var(--card);
  font-weight: 600;
  white-space: nowrap;
}

.flipped span { right: 0; border-radius: 4px 0 0 4px }

figcaption {
  display: flex;
  flex-wrap: wrap;
  gap: 0.2rem 1rem;
  justify-content: space-between;
  font-size: 0.8rem;
}

.reading { color: var(--foreground) }
ul { display: flex; flex-wrap: wrap; gap: 0 0.9rem; margin: 0; padding: 0; list-style: none }
li { display: flex; gap: 0.35rem; align-items: center; margin: 0 }
li::before { content: ""; width: 0.7rem; height: 0.7rem; border-radius: 2px }
.covered::before { background: var(--covered) }
.beyond::before { background: var(--beyond) }
.bare::before { height: 1.5px; background: var(--bare); opacity: 0.7 }

/* The caption keeps its height whatever it says, so that nothing below it jumps. */
@media (width < 76rem) {
  figcaption { flex-direction: column }
}

@media (width < 30rem) {
  .reading { min-height: 2lh }
  .mark:nth-of-type(even) { display: none }
}
