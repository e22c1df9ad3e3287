.day-by-day { position: relative; gap: 0.4rem; container-type: inline-size }

/* It takes no room, so that no day moves when it appears. */
.all-days { position: absolute; right: clamp(0.9rem, 2vw, 1.5rem); font-size: 0.85rem }

/* A week to a row, from Monday, with buttons that a finger can hit. */
.days {
  display: grid;
  grid-template-columns: repeat(7, minmax(0, 1fr));
  gap: 0.6rem 0;
  margin: 0;
  padding: 0;
  list-style: none;
  font-size: 0.72rem;
  line-height: 1.2;
}
.days li { display: grid; grid-template-columns: minmax(0, 1fr); margin: 0; border-radius: 6px }
.days li:first-child { grid-column-start: var(--first-weekday) }
.days .shown { background: color-mix(in srgb, var(--highlight) 16%, transparent) }
.days button { min-width: 0; border-radius: 6px; text-align: center; cursor: pointer }
.days button:hover { background: var(--paper) }

.day {
  display: flex;
  flex-direction: column;
  gap: 0;
  align-items: center;
  justify-content: end;
  height: 4.8rem;
  line-height: 1.2;
}
.day b { font-size: 0.8rem }
.day small { color: var(--muted-foreground); font-size: inherit }

/* The tallest column is 1em. */
.column {
  flex: none;
  width: 65%;
  min-height: 2px;
  margin-bottom: 2px;
  border-radius: 3px 3px 0 0;
  background: var(--primary-text);
  font-size: 1.6rem;
}

.day[aria-pressed="false"] { color: var(--muted-foreground) }
.day[aria-pressed="false"] .column { border: 1px dashed; background: none }
.day[aria-pressed="false"] :is(small, .day-of-month) { text-decoration: line-through }

.only { height: 1.75rem; color: var(--primary-text); text-decoration: underline }

/* With room for a month, it's one row. */
@container (width >= 52rem) {
  .days { grid-template-columns: none; grid-auto-flow: column; grid-auto-columns: minmax(0, 5rem) }
  .days li:first-child { grid-column-start: auto }
  .day { height: 8.6rem }
  .column { font-size: 4.5rem }
  .day-of-month { width: min-content }
  .only { height: 1.5rem }
}
