.parts { display: grid; grid-template-columns: repeat(auto-fit, minmax(min(22rem, 100%), 1fr)); gap: 2rem; }
h2 { margin: 0; padding-bottom: 0.4rem; border-bottom: 4px solid var(--player); font-size: 1.6rem; }
h2 small { color: var(--muted-foreground); font: 0.85rem var(--font-sans); }
ol { margin: 0; padding: 0; }
li { display: grid; grid-template-columns: 5.5rem 1fr; margin: 0; padding: 0.4rem 0; border-bottom: 1px solid var(--border); break-inside: avoid; }
li b { grid-column: 1; }
.before { grid-column: 2; margin: 0; color: var(--muted-foreground); font-size: 0.85em; font-style: italic; }
.tight { color: var(--trouble); font-weight: 700; }
mark { padding: 0 0.35em; border: 1.5px solid; border-radius: 4px; background: none; color: inherit; font-size: 0.8em; font-weight: 700; white-space: nowrap; }
.not-tonight { display: block; padding-left: 5.5rem; font-style: italic; }
.left-out { margin-top: 0.6rem; color: var(--muted-foreground); font-size: 0.85em; }

@media print {
  .parts { display: block; font-size: 13pt; }
  .part + .part { break-before: page; }
}
