.figure { pointer-events: none; stroke-linecap: round; }
.path { fill: none; stroke: var(--player); stroke-width: 4; stroke-dasharray: 0.1 10; }
.stance { transition: translate 0.3s; }
.aside { translate: 40px -30px; opacity: 0.85; }
.shoulders { fill: var(--player); stroke: #17120f; stroke-width: 2.5; }
text { fill: var(--on-player); font: 700 17px var(--font-sans); text-anchor: middle; }
.sleeve { stroke: var(--player); stroke-width: 9; }
.stick { stroke: #d8ae72; stroke-width: 3.5; }
.tip { fill: #d8ae72; stroke: #17120f; stroke-width: 1.5; }

[data-sticks="snare_sticks"] .tip, [data-sticks="bow"] .tip { r: 3px; }
[data-sticks="hard_mallets"] .tip { fill: #e5484d; }
[data-sticks="medium_mallets"] .tip { fill: #46a758; r: 6px; }
[data-sticks="soft_mallets"] .tip { fill: #4c8df6; r: 7px; }
[data-sticks="brass_mallets"] .tip { fill: #ffd23e; }
[data-sticks="timpani_mallets"] .tip { fill: white; r: 7px; }
[data-sticks="large_beater"] .tip { fill: white; r: 10px; }
[data-sticks="hammers"] .tip { fill: #8d5a2b; r: 8px; }
[data-sticks="triangle_beater"] .tip, [data-sticks="brushes"] .tip { fill: #aeb6bb; r: 3px; }
[data-sticks="triangle_beater"] .stick, [data-sticks="brushes"] .stick { stroke: #aeb6bb; }
[data-sticks="bare_hands"] .stick { stroke: var(--player); stroke-width: 9; }
[data-sticks="bare_hands"] .tip { fill: var(--player); stroke: none; }
