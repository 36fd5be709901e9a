@import "stet/look";

@palette { color: #a8621b; gray: warm; buttons: ink }

:root {
  --font-size: 14px;
  --font-heading: "Iowan Old Style", "Palatino Linotype", Palatino, Georgia, serif;
  --radius: 10px;
  --trouble: light-dark(#b8232f, #ff8f94);
  --trouble-wash: light-dark(#fdeceb, #3d1c1f);
  --on-player: #17130f;
}

body { background: light-dark(#f6f2eb, #14110f); }

/* Each player keeps one color on the platform, on the timeline and on paper. */
.player-0 { --player: #56c7bb; }
.player-1 { --player: #f4b44c; }
.player-2 { --player: #b6a2f7; }
.player-3 { --player: #a4d266; }
.player-4 { --player: #f59ac6; }
.player-5 { --player: #7dbaf7; }
.player-6 { --player: #e3dc6a; }
.player-7 { --player: #c7b8a8; }

.walk-mark { height: 5px; background: radial-gradient(circle, var(--player) 1.7px, transparent 2.3px) 0 50% / 6px 5px; }
.change-mark { height: 12px; border-radius: 2px; background: repeating-linear-gradient(115deg, var(--player) 0 2px, transparent 2px 4.5px); }
.tight-mark { width: 13px; height: 13px; border-radius: 50%; background: var(--foreground); color: var(--card); font: 700 10px/13px var(--font-sans); text-align: center; }
.changed-mark { display: grid; place-items: center; width: 13px; height: 13px; border-radius: 2px; background: var(--foreground); color: var(--card); }
.changed-mark svg { width: 11px; height: 11px; stroke-width: 3; }

.fields { display: grid; grid-template-columns: repeat(auto-fit, minmax(8rem, 1fr)); align-items: end; gap: 0.75rem; }
.fields :is(input:not([type="checkbox"]), select) { width: 100%; min-width: 0; }

.printout { display: none; }

@media print {
  :root { color-scheme: light; }
  body { background: none; }
  main > :not(.printout) { display: none !important; }
  main, .printout { display: block !important; }
}
