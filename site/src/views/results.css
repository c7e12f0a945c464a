#results { position: relative; height: 100%; padding: 0.75rem 1rem 1rem; overflow-y: auto; outline: none; scrollbar-gutter: stable; }
header { display: flex; align-items: start; justify-content: space-between; gap: 0.5rem; }
hgroup { flex: 1; }
h2 { font-size: 1.15rem; }
hgroup p, .muted { margin: 0; font-size: 0.8125rem; }
h3 { margin: 0.9rem 0 0.5rem; font-size: 0.9rem; }
.exact .badge { color: var(--exact); }
.near .badge { color: var(--clash-text); }
ul { display: grid; grid-template-columns: repeat(auto-fill, minmax(98px, 1fr)); gap: 6px; margin: 0; padding: 0; list-style: none; }

@media (max-width: 899px) {
  #results { padding: 0.5rem; scrollbar-gutter: auto; }
  ul { grid-template-columns: repeat(auto-fill, minmax(86px, 1fr)); }
}
