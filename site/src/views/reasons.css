.reasons { margin: 0.15rem 0 0; padding: 0; list-style: none; font-size: 0.8rem; line-height: 1.35; }
.reasons li { margin: 2px 0; padding-left: 0.5rem; border-left: 3px solid var(--player, var(--trouble)); }
