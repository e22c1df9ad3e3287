.filters {
  display: grid;
  grid-template-columns: repeat(auto-fit, minmax(10rem, 1fr));
  gap: 1rem 1.25rem;
}

section { display: grid; grid-template-columns: minmax(0, 1fr); gap: 3px; align-content: start }
header {
  display: flex;
  align-items: center;
  justify-content: space-between;
  height: 1.5rem;
  font-size: 0.8rem;
}
h2 { margin: 0; font-size: 0.75rem; letter-spacing: 0.06em; text-transform: uppercase }

.choice {
  display: grid;
  grid-template-columns: minmax(0, 1fr) auto;
  gap: 1px 0.5rem;
  padding: 0.2rem 0.6rem 0.35rem;
  border: 1px solid var(--border);
  border-radius: 7px;
  background: var(--card);
  text-align: start;
  cursor: pointer;
}
section:not(.facet-office) .choice { --office: light-dark(#7f9a98, #6b8785) }
.choice:hover { border-color: var(--primary-text) }
.choice[aria-pressed="true"] {
  border-color: var(--primary-text);
  box-shadow: inset 0 0 0 1px var(--primary-text);
  font-weight: 600;
}
.choice.left-out { background: none; color: var(--muted-foreground) }
.left-out .bar { opacity: 0.3 }

.name { overflow: hidden; text-overflow: ellipsis; white-space: nowrap }
.count { color: var(--muted-foreground) }
.bar { grid-column: 1 / -1; height: 4px; border-radius: 2px; background: var(--office) }

.period { text-align: center }

@media (width < 60rem) { .filters.folded { display: none } }
/* Closer together, all the clinics' bars fit on a laptop's screen too. */
@media (width >= 60rem) {
  .filters { row-gap: 0.5rem }
  .choice { padding-block: 0.15rem 0.25rem; line-height: 1.25 }
}

@media (width >= 60rem), print { .unfold { display: none } }
