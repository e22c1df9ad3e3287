.date-choice { display: flex; gap: 0.4rem; align-items: center; max-width: 100% }
.date-choice button { flex: none }
.date-choice select { width: 10.5rem; min-width: 0 }

.plot {
  position: relative;
  isolation: isolate;
  height: clamp(15rem, 36vh, 22rem);
  margin: 1.1rem 1rem 1.5rem 1.75rem;
  font-size: 0.75rem;
  cursor: crosshair;
  touch-action: pan-y;
  user-select: none;
}

.plot > * { position: absolute; pointer-events: none }
.plot > div > span { position: absolute; white-space: nowrap }

.plot > input { inset: 0; width: 100%; height: 100%; margin: 0; opacity: 0 }
.plot:has(:focus-visible) { outline: 2px solid var(--primary-text); outline-offset: 2px }

svg { inset: 0; width: 100%; height: 100% }
.layer { fill: var(--office) }

.gridline { inset-inline: 0; border-top: 1px solid var(--border) }
.gridline span { right: calc(100% + 0.5rem); translate: 0 -50% }
.tick { top: calc(100% + 0.4rem); translate: -50% }
.gridline, .tick { color: var(--muted-foreground) }

.busy-hour {
  z-index: -1;
  inset-block: 0;
  border-top: 3px solid var(--highlight);
  background: color-mix(in srgb, var(--highlight) 16%, transparent);
}
.busy-hour span { bottom: calc(100% + 4px); left: 50%; translate: -50%; font-weight: 600 }

.level { inset-inline: 0; border-top: 2px solid; color: var(--primary-text); font-weight: 600 }
.level span { bottom: 3px; padding-inline: 0.3rem; border-radius: 4px; background: var(--card) }

.peak {
  width: 11px;
  height: 11px;
  translate: -50% 50%;
  border: 2px solid var(--card);
  border-radius: 50%;
  background: var(--foreground);
}
.peak span {
  bottom: 11px;
  left: 50%;
  translate: -50%;
  padding: 0 0.45rem;
  border-radius: 1rem;
  background: var(--foreground);
  color: var(--card);
  font-weight: 600;
}

.shade { inset-block: 0; background: color-mix(in srgb, var(--paper) 76%, transparent) }
.shade.before { left: 0; border-right: 2px solid }
.shade.after { right: 0; border-left: 2px solid }
.shade.whole { inset-inline: 0 }
.shade.whole span { right: 0.5rem; top: 0.3rem; font-weight: 600 }

.readout { inset-block: 0; border-left: 1px dashed }
.readout ul {
  position: absolute;
  top: 0;
  left: 0.6rem;
  width: max-content;
  max-width: 42vw;
  margin: 0;
  padding: 0.4rem 0.6rem;
  border: 1px solid var(--border);
  border-radius: 8px;
  background: var(--card);
  box-shadow: 0 4px 14px #0002;
  list-style: none;
}
.readout li { margin: 0 }
.readout.late ul { right: 0.6rem; left: auto }
