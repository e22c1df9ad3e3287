.meets { --office: var(--primary-text) }
.misses { --office: color-mix(in srgb, var(--busy-signal) 60%, var(--card)) }

.chances { display: grid; grid-auto-flow: column; grid-auto-columns: minmax(0, 1fr) }
.chances button {
  display: flex;
  flex-direction: column;
  gap: 0.15rem;
  align-items: center;
  justify-content: end;
  min-width: 0;
  height: 8rem;
  padding: 0.25rem 0;
  border-radius: 8px;
  font-size: clamp(0.65rem, 1.5vw, 0.9rem);
  cursor: pointer;
}
.chances button:hover, .chances [aria-pressed="true"] { background: var(--paper) }
.chances [aria-pressed="true"] { box-shadow: inset 0 0 0 1.5px var(--foreground) }
.chances .apart { border-inline-start: 1px dashed var(--muted-foreground); border-radius: 0 8px 8px 0 }
.column { width: 65%; min-height: 2px; border-radius: 3px 3px 0 0; background: var(--office) }

/* With a caution's numbers too, those of three digits would run together on a phone. */
@media (width < 40rem) { .chances:has(> :nth-child(16)) b { font-weight: 400; letter-spacing: -0.08em } }

/* Growth can take them to four digits, which fit only on their sides. */
@media (width < 40rem) { .four-digits b { writing-mode: vertical-rl } }

.caption {
  display: flex;
  flex-wrap: wrap;
  gap: 0.5rem 2rem;
  align-items: end;
  justify-content: space-between;
}
.caption > :first-child { flex: 1 1 24rem; display: grid; gap: 0.3rem }
.caption p { margin: 0; font-size: 1rem }
