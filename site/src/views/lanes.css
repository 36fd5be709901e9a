.lane { position: relative; height: 3rem; border-top: 1px solid var(--border); }
.uncovered { --player: var(--trouble); }

/* A name hangs in the gutter, and stays there as the track scrolls. */
.name {
  position: sticky; left: calc(-1 * var(--gutter)); z-index: 3;
  display: flex; align-items: center;
  width: var(--gutter); height: 100%; margin-left: calc(-1 * var(--gutter)); padding-left: 0.5rem;
  border-left: 4px solid var(--player); background: var(--card); box-shadow: 0 -1px var(--border);
  font-size: 0.78rem; font-weight: 600;
}
.name span, .block span { overflow: hidden; text-overflow: ellipsis; white-space: nowrap; }

.block {
  position: absolute; top: 0.3rem; z-index: 1;
  display: flex; align-items: center; justify-content: start; gap: 0;
  height: 1.15rem; min-height: 0; min-width: 5px; padding: 0; overflow: hidden;
  border-radius: 4px; background: var(--player); box-shadow: 0 0 0 1px var(--card); color: var(--on-player);
  font-size: 0.7rem; font-weight: 600; text-indent: 4px; cursor: pointer;
}
.block[aria-pressed="true"] { z-index: 2; box-shadow: 0 0 0 2px var(--foreground); }
.block:hover { filter: brightness(1.08); }
.block :global(svg) { flex: none; width: 0.75rem; height: 0.75rem; margin-left: 2px; }
.grip-left { top: 1.5rem; }
.grip-both { height: 2.35rem; }
.uncovered .block { height: 1.3rem; border: 1px dashed var(--trouble); background: var(--trouble-wash); color: var(--trouble); }

.walk-mark, .change-mark { position: absolute; top: 50%; translate: 0 -50%; }
.tight-mark { position: absolute; top: 0; z-index: 2; translate: -70% 0; pointer-events: none; }
