.verdict { border-top: 4px solid var(--primary) }
.verdict.held { height: var(--held-height); align-content: start; overflow: clip }
.verdict hgroup { flex: 1 1 19rem }
.verdict hgroup h2 { font-size: clamp(1.3rem, 2.7vw, 2.3rem); line-height: 1.15 }
.allowance { color: var(--primary-text); font-weight: 600; overflow-wrap: anywhere }

/* The words change as hours are brushed, and the chart below mustn't move under the pointer. */
.verdict hgroup p { max-width: 31rem; min-height: 2lh }

.cautions { flex-basis: 100%; margin: 0; padding: 0; list-style: none; font-size: 0.85rem }
.cautions li { margin: 0; padding-inline-start: 0.6rem; border-inline-start: 3px solid var(--highlight) }
.cautions li + li { margin-top: 0.3rem }

/* Here the target has room beside the headline, and the cautions run under both. A line is kept
   for them, so that the usual one moves nothing. */
@media (width >= 40rem) {
  .cautions { order: 1; min-height: 1lh }
}

.scope {
  display: flex;
  gap: 0.75rem;
  align-items: center;
  height: 1.25rem;
  margin-block: -0.25rem -0.75rem;
  font-size: 0.85rem;
  white-space: nowrap;
}
.scope span {
  overflow: hidden;
  text-overflow: ellipsis;
  color: var(--primary-text);
  font-weight: 600;
}
.scope button { flex: none }

.settings { display: grid; gap: 0.5rem }
.target { display: grid; gap: 0.4rem; font-size: 0.85rem }
.target [aria-pressed="true"] { background: var(--primary); color: var(--primary-foreground) }

.evidence { display: flex; flex-wrap: wrap; gap: 1rem 2.5rem; align-items: center }
.figures { flex: 0 1 17.75rem; grid-template-columns: 3fr 2fr }
.figures :global(.next-day) {
  display: block;
  max-width: 8.5em;
  font-size: 1rem;
  line-height: 1.125;
  white-space: normal;
}
.peak-date { white-space: nowrap }

.line-bars {
  flex: 1 1 18rem;
  display: grid;
  grid-template-columns: 1fr auto;
  gap: 0.2rem;
  font-size: 0.85rem;
}
.line-bars b { text-align: end }
.marks {
  grid-column: 1 / -1;
  display: flex;
  gap: max(1px, 0.3%);
  height: 1.4rem;
  margin-bottom: 0.3rem;
}
.crowded .marks { gap: 0 }
.marks i { flex: 1; border-radius: 2px; background: var(--office) }
.marks .shared { background: var(--primary-text) }
.marks .saved {
  box-shadow: inset 0 0 0 1px color-mix(in srgb, var(--primary-text) 35%, transparent);
}

.coverage { margin-top: -0.5rem; font-size: 0.85rem }
