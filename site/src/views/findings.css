.findings { display: flex; flex-direction: column; min-height: 0; border: 1px solid var(--border); border-radius: var(--radius); background: var(--card); overflow: hidden; outline: none; }
header { display: flex; align-items: center; gap: 0.7rem; padding: 0.65rem 0.9rem; background: light-dark(#e4f4e6, #17301e); color: light-dark(#1c6531, #93dda6); }
header.trouble { background: var(--trouble-wash); color: var(--trouble); }
header :global(svg) { flex: none; width: 1.5rem; height: 1.5rem; }
h2 { margin: 0; font-size: 1.2rem; }
header p { margin: 0; font-size: 0.8rem; }
.details { display: grid; flex: 1; align-content: start; gap: 0.6rem; padding: 0.75rem 0.9rem; overflow-y: auto; }
h3 { margin: 0; color: var(--muted-foreground); font: 700 0.68rem var(--font-sans); letter-spacing: 0.1em; text-transform: uppercase; }
.moment button { color: var(--trouble); font-weight: 600; }
.hint { margin: 0; color: var(--muted-foreground); font-size: 0.8rem; }

@media (max-width: 60rem) {
  .findings { grid-row: 4; }
}
