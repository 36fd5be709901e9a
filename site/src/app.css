main { display: grid; grid-template-columns: minmax(0, 1fr); gap: 0.75rem; max-width: 100rem; margin: auto; padding: 0.75rem 1rem 4rem; }

/* The platform takes the height that the timeline leaves, so that both show while scrubbing. */
.overview { display: grid; grid-template: clamp(21rem, 100dvh - 25rem, 38rem) / minmax(0, 1fr) 23rem; gap: 0.75rem; }

@media (max-width: 60rem) {
  main { padding-inline: 0.5rem; }
  .overview { display: contents; }
}
