.switchboard {
  display: grid;
  grid-template-columns: auto minmax(0, 1fr);
  gap: 0.35rem 0.6rem;
  color: var(--muted-foreground);
  font-size: 0.75rem;
}

.busy-signals, .lines { position: relative }
.refused, .call { position: absolute }

.busy-label { color: var(--busy-signal); font-weight: 600 }
.busy-signals {
  border-radius: 4px;
  background: color-mix(in srgb, var(--busy-signal) 8%, transparent);
}
.refused {
  inset-block: 0;
  width: 4px;
  translate: -50%;
  border-radius: 2px;
  background: var(--busy-signal);
}

.lines { overflow: clip }
.call { border-radius: 4px; background: var(--office) }
.call:hover { outline: 2px solid var(--foreground) }

.line-labels, .times { display: flex; justify-content: space-between }
.line-labels { flex-direction: column }
.dates, .times { grid-column: 2 }

.listing { justify-self: end; font-size: 0.85rem }
