.stage { display: flex; flex-direction: column; gap: 0.5rem; min-height: 0; padding: 0.6rem 0.75rem; border-radius: var(--radius); background: radial-gradient(ellipse at 50% 30%, #2b2019, #171210); color: #f0e2cf; }
.doings { display: grid; grid-template-columns: repeat(auto-fit, minmax(13rem, 1fr)); gap: 0.2rem 0.75rem; margin: 0; padding: 0; font-size: 0.82rem; }
.doings li { display: flex; gap: 0.5rem; margin: 0; white-space: nowrap; overflow: hidden; }
.doings strong { color: var(--player); }
.doings span { overflow: hidden; text-overflow: ellipsis; }
header { display: flex; align-items: center; justify-content: space-between; gap: 1rem; }
header select { flex: none; width: auto; max-width: 50%; font-weight: 600; }
header p { margin: 0; color: #b5a592; font-size: 0.78rem; text-align: end; }
