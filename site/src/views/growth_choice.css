/* It's as wide as the target above it, however long an office's name or the message is. */
.growth {
  contain: inline-size;
  display: grid;
  grid-template-columns: auto 5.25rem minmax(0, 1fr);
  column-gap: 0.5rem;
  align-items: center;
}
.growth label { font-size: 0.85rem }
.growth select { width: 100%; text-overflow: ellipsis }
.growth small { grid-column: 1 / -1 }
.growth small:not(:empty) { margin-top: 0.25rem }
