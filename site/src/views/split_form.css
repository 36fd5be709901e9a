/* A refusal is beside the button, since below it could be scrolled out of sight. */
.splitting { display: flex; flex-flow: row wrap; align-items: center; gap: 0.5rem; }
.splitting input { width: 3.75rem; min-width: 0; }
.splitting :global(button) { align-self: center; }
.splitting p { flex: 1 1 6rem; margin: 0; color: var(--trouble); font-size: 0.8rem; line-height: 1.2; }
