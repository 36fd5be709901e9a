.transport { display: flex; align-items: center; gap: 0.75rem; padding: 0.5rem 0.75rem; }
.transport > button { border-radius: 50%; flex: none; }
.transport > input { flex: 1; width: 0; }
.position { display: grid; margin: 0; min-width: 8.5rem; line-height: 1.25; font-variant-numeric: tabular-nums; }
.position small { color: var(--muted-foreground); }

@media (max-width: 40rem) {
  .transport { flex-wrap: wrap; row-gap: 0.25rem; }
  .position { flex: 1; }
  .transport > input { order: 1; flex-basis: 100%; }
}
