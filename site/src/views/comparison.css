.comparison :global(tr) { --row-background: var(--card) }
.comparison .total { font-weight: 600 }
.comparison .pool { --office: var(--primary-text) }
.comparison :global(tr:has(.pool)) {
  --row-background: color-mix(in srgb, var(--primary) 9%, var(--card));
  font-weight: 600;
}

/* On one line, these would push the last columns out of sight. */
.comparison :global(tr > :first-child) { white-space: normal; overflow-wrap: anywhere }
.comparison :global(th:nth-child(2)) { white-space: normal }
.comparison :global(.next-day) { display: inline-block; width: 7.5em; line-height: 1.2; white-space: normal }
.comparison :global(.date) { color: var(--muted-foreground); font-size: 0.8rem }
.comparison :global(.two-dates span) { font-size: 0.8rem; white-space: nowrap }

/* The outline gets what the table's own width leaves, after the names and the figures. */
.comparison :global(div:has(> table)) { container-type: inline-size }
.sparkline {
  position: relative;
  width: clamp(5rem, 100cqi - 32rem, 28rem);
  height: 2.6rem;
  margin-block: -0.4rem;
  overflow: clip;
}
.sparkline > * { position: absolute; height: 100% }
.sparkline svg { width: 100%; fill: var(--office) }
.sparkline span { background: color-mix(in srgb, var(--highlight) 28%, transparent) }

.saving { grid-template-columns: repeat(auto-fit, minmax(13rem, 1fr)); gap: 1rem 2.5rem }
.price { display: flex; gap: 0.35rem; align-items: center }
.price input { width: 5rem }
.price input:invalid { border-color: var(--busy-signal) }

/* A phone has no room for the day's outline or the erlangs. */
@media (width < 40rem) {
  .comparison :global(tr > :is(:nth-child(2), :nth-child(4))) { display: none }
  .comparison :global(:is(td, th)) { padding-inline: clamp(0.15rem, 4vw - 0.65rem, 0.3rem); font-size: 0.8rem }
  .comparison :global(.next-day) { width: auto }
  .comparison :global(.two-dates span) { margin-inline-start: auto; width: 5.8em; white-space: normal }
}
