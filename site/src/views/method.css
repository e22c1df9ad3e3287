.method {
  display: grid;
  grid-template-columns: repeat(auto-fit, minmax(13rem, 1fr));
  gap: 1rem 2.5rem;
  padding: 0.75rem clamp(0.9rem, 2vw, 1.5rem);
}
h2 { margin: 0 0 0.25rem; font-size: 0.9rem }
p { margin: 0; color: var(--muted-foreground); font-size: 0.85rem }
