header { display: flex; flex-wrap: wrap; align-items: center; gap: 0.4rem; }
hgroup { display: block; flex: 1 1 14rem; min-width: 0; margin: 0; }
hgroup p { margin: 0; color: var(--primary-text); font-size: 0.68rem; font-weight: 700; letter-spacing: 0.1em; text-transform: uppercase; }
h1 { margin: 0; font-size: 1.6rem; line-height: 1.15; overflow-wrap: anywhere; }
