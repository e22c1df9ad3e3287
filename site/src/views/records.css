.records { width: 52rem; max-width: calc(100vw - 1.5rem) }
