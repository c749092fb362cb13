h2 { outline: none; }
dl { display: grid; grid-template-columns: 1fr; gap: 0.6rem; margin-block: 0.75rem; }
dl > div { display: block; }
dt, dd { display: inline; margin: 0; }
dt { margin-right: 0.5rem; color: var(--foreground); font: 700 1.2rem var(--font-heading); }
