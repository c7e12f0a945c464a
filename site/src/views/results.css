#results { position: relative; height: 100%; padding: 0.75rem 1rem 1rem; overflow-y: auto; outline: none; scrollbar-gutter: stable; }

/* The header keeps its height when Reset filters appears, so the filters under it don't move. */
header { display: flex; flex-wrap: wrap; align-items: center; gap: 0 0.25rem; }
h2 { flex: 1; overflow: hidden; margin: 0; font-size: 1.15rem; line-height: 1.75rem; text-overflow: ellipsis; white-space: nowrap; }
header > p, .subhead { order: 1; width: 100%; }
.subhead { display: flex; align-items: center; justify-content: space-between; gap: 0.25rem; margin-top: 0.25rem; }
.subhead button { flex: none; }
.muted { margin: 0; font-size: 0.8125rem; }
h3 { margin: 0.9rem 0 0.5rem; font-size: 0.9rem; }
.exact .badge { color: var(--exact); }
.near .badge { color: var(--clash-text); }
ul { display: grid; grid-template-columns: repeat(auto-fill, minmax(98px, 1fr)); gap: 6px; margin: 0; padding: 0; list-style: none; }

@media (max-width: 899px) {
  #results { padding: 0.5rem; scrollbar-gutter: auto; }
  ul { grid-template-columns: repeat(auto-fill, minmax(86px, 1fr)); }
}
