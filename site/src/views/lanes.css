/* The marks have a strip above the blocks, so that they hide no name. The left hand's changes have one below. */
.lane { position: relative; height: calc(14px + 2.65rem); border-top: 1px solid var(--border); }
.lane:has(.below) { height: calc(29px + 2.4rem); }
.uncovered { --player: var(--trouble); }

/* A name hangs in the gutter, and stays there as the track scrolls. */
.name {
  position: sticky; left: calc(-1 * var(--gutter)); z-index: 3;
  display: flex; align-items: center;
  width: var(--gutter); height: 100%; margin-left: calc(-1 * var(--gutter)); padding-left: 0.5rem;
  border-left: 4px solid var(--player); background: var(--card); box-shadow: 0 -1px var(--border);
  font-size: 0.78rem; font-weight: 600;
}
.name span, .block span { overflow: hidden; text-overflow: ellipsis; white-space: nowrap; }

.block {
  position: absolute; top: 14px; z-index: 1;
  display: flex; align-items: center; justify-content: start; gap: 0;
  height: 1.15rem; min-height: 0; min-width: 5px; padding: 0; overflow: hidden;
  border-radius: 4px; background: var(--player); box-shadow: 0 0 0 1px var(--card); color: var(--on-player);
  font-size: 0.7rem; font-weight: 600; text-indent: 4px; cursor: pointer;
}
.block[aria-pressed="true"] { z-index: 2; box-shadow: 0 0 0 2px var(--foreground); }
.block:hover { filter: brightness(1.08); }
.block :global(svg) { flex: none; width: 0.75rem; height: 0.75rem; margin-left: 2px; }
.grip-left { top: calc(14px + 1.2rem); }
.grip-both { height: 2.35rem; }
.uncovered .block { height: 1.3rem; border: 1px dashed var(--trouble); background: var(--trouble-wash); color: var(--trouble); }

.walk-mark, .change-mark { position: absolute; top: calc(14px + 1.175rem); translate: 0 -50%; }
.tight-mark { position: absolute; top: 0; z-index: 2; translate: -100% 0; pointer-events: none; }
.changed-mark { position: absolute; top: 0; z-index: 2; }
.changed-mark.below { top: calc(15px + 2.35rem); }
