.bars { position: absolute; inset: 0; display: flex }

.bar {
  position: relative;
  isolation: isolate;
  flex: 1;
  display: flex;
  flex-direction: column;
  justify-content: end;
}

.bar > div { margin-inline: 7%; transition: height var(--glide) }
.pointed { background: color-mix(in oklab, var(--foreground) 8%, transparent) }
.covered { background: var(--covered) }
.beyond { background: var(--beyond) }

.bare {
  position: absolute;
  inset: auto 0 0;
  border-top: 1.5px solid var(--bare);
  background: color-mix(in oklab, var(--bare) 10%, transparent);
}
