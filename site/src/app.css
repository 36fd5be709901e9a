main { display: grid; grid-template-columns: minmax(0, 1fr); gap: 0.75rem; max-width: 100rem; margin: auto; padding: 0.75rem 1rem 4rem; }
