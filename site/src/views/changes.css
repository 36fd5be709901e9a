.keeping { display: flex; flex-wrap: wrap; gap: 0.4rem; padding: 0.45rem 0.9rem; border-top: 1px solid var(--border); }
.unchanged { margin: 0; font-size: 0.9rem; }
.change button { height: auto; font-weight: 600; text-align: start; white-space: normal; }
