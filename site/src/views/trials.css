.trials { display: grid; gap: 0.35rem; font-size: 0.82rem; outline: none; }
.trials p { margin: 0; color: var(--muted-foreground); font-size: 0.75rem; }
.offer { display: flex; align-items: center; justify-content: space-between; gap: 0.6rem; padding: 0.4rem 0.6rem; border-radius: 8px; background: light-dark(#e4f4e6, #17301e); line-height: 1.3; }
.offer button { flex: none; }
