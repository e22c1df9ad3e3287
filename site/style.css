@import "stet/look";

@palette { color: #0b6e6e; gray: warm }

:root {
  --font-heading: "Iowan Old Style", Charter, "Bitstream Charter", Georgia, serif;
  --paper: light-dark(#f5f2ec, #121110);
  --highlight: #e5a50a;
  --busy-signal: light-dark(#c9262c, #ff7b7b);
}

html, body { background: var(--paper); font-variant-numeric: tabular-nums }

.office-0 { --office: light-dark(#27598c, #5490cf) }
.office-1 { --office: #e58a4e }
.office-2 { --office: #3fa796 }
.office-3 { --office: #e6bd4a }
.office-4 { --office: #9370bd }
.office-5 { --office: #de7fa0 }
.office-6 { --office: #77b5e0 }
.office-7 { --office: #8a9a4b }

/* The frame */

.app {
  display: grid;
  grid-template-columns: 16rem minmax(0, 1fr);
  gap: 1rem 2rem;
  align-items: start;
  max-width: 92rem;
  margin-inline: auto;
  padding: 1rem 2rem 3rem;
}

.masthead {
  grid-column: 1 / -1;
  display: flex;
  flex-wrap: wrap;
  gap: 0.5rem 1rem;
  align-items: center;
  justify-content: space-between;
}
.masthead h1 { margin: 0; display: flex; gap: 0.6rem; align-items: center; font-size: 1.4rem }
.masthead h1 svg { color: var(--primary-text) }

.app > aside, .app > main { display: grid; grid-template-columns: minmax(0, 1fr); gap: 1rem }
.customer { display: grid; gap: 0.4rem }

@media screen and (width >= 60rem) {
  .app > aside {
    position: sticky;
    top: 0;
    max-height: 100dvh;
    margin: -0.5rem;
    padding: 0.5rem;
    overflow-y: auto;
    scrollbar-width: thin;
  }
}

@media (width < 60rem) {
  .app { grid-template-columns: minmax(0, 1fr); padding-inline: 0.75rem }
  .masthead > .row { gap: 0.25rem }
  .masthead > .row > button { padding-inline: 0.45rem }
}

/* Parts that several views share */

.panel {
  display: grid;
  grid-template-columns: minmax(0, 1fr);
  gap: 1rem;
  padding: 1.25rem clamp(0.9rem, 2vw, 1.5rem);
  border: 1px solid var(--border);
  border-radius: 14px;
  background: var(--card);
  break-inside: avoid;
}
.panel > header {
  display: flex;
  flex-wrap: wrap;
  gap: 0.5rem 2rem;
  align-items: start;
  justify-content: space-between;
}
.panel h2 { font-family: var(--font-heading); font-size: 1.25rem }

.legend {
  display: flex;
  flex-wrap: wrap;
  gap: 0.2rem 0.9rem;
  margin: 0;
  padding: 0;
  list-style: none;
  overflow-wrap: anywhere;
  font-size: 0.8rem;
}

/* The example of a file has to fit its dialog. */
dialog pre { font-size: 0.72rem }

/* So does a refusal, which quotes the file's name and may quote a heading. */
dialog .alert { overflow-wrap: anywhere }

/* A dialog that holds a table of calls. */
dialog.wide { width: 52rem; max-width: calc(100vw - 1.5rem) }

/* A name with its color beside it. */
.keyed::before {
  content: "";
  display: inline-block;
  width: 0.7em;
  height: 0.7em;
  margin-inline-end: 0.45em;
  border-radius: 3px;
  background: var(--office);
}

/* A chart whose values count up from the bottom. */
svg.upright { scale: 1 -1 }

/* Each figure has a name, a large value and a note. */
.figures { display: grid; gap: 1rem; margin: 0 }
.figures > div { display: block }
.figures dt, .figures dd { margin: 0; color: var(--muted-foreground); font-size: 0.85rem }
.figures dt + dd {
  color: var(--foreground);
  font-size: 1.5rem;
  font-weight: 600;
  white-space: nowrap;
}
