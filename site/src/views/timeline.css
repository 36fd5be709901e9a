.timeline { --gutter: 5.5rem; border: 1px solid var(--border); border-radius: var(--radius); background: var(--card); overflow: hidden; }
.legend { display: flex; gap: 1rem; margin: 0 0.5rem; padding: 0; font-size: 0.75rem; color: var(--muted-foreground); --player: currentColor; }
.legend li { display: flex; align-items: center; gap: 0.35rem; margin: 0; }
.legend :is(.walk-mark, .change-mark) { width: 1.1rem; }

#scroller { overflow: auto hidden; padding-left: var(--gutter); border-top: 1px solid var(--border); }
#track { position: relative; cursor: ew-resize; user-select: none; }
#playhead { position: absolute; inset-block: 0; z-index: 2; width: 2px; margin-left: -2px; background: var(--foreground); box-shadow: 1px 0 var(--foreground); pointer-events: none; }

/* A finger scrubs along the ruler, and scrolls anywhere else. */
.ruler { height: 2.4rem; touch-action: pan-y; }
.bar { position: absolute; inset-block: 1.25rem 0; width: 0; text-indent: 3px; border-left: 1px solid color-mix(in srgb, var(--border) 70%, transparent); font-size: 0.68rem; white-space: nowrap; color: var(--muted-foreground); }
.mark { position: absolute; top: 0.2rem; padding: 0 3px; background: var(--card); font: italic 600 0.8rem/1.2 var(--font-heading); white-space: nowrap; }

@media (max-width: 60rem) {
  .legend { display: none; }
}
