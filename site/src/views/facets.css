.facets { display: grid; grid-template-columns: auto minmax(0, 1fr); align-items: start; gap: 6px 10px; margin-top: 0.6rem; padding-bottom: 0.7rem; border-bottom: 1px solid var(--border); font-size: 0.75rem; line-height: 24px; }
.choices { display: flex; flex-wrap: wrap; gap: 4px; }
label { flex: none; margin: 0; font-size: inherit; font-weight: 400; line-height: 22px; white-space: nowrap; cursor: pointer; }
.choice { position: relative; display: block; padding: 0 6px; border: 1px solid var(--border); border-radius: 5px; background: var(--card); }
.choice input { position: absolute; inset: 0; width: 100%; height: 100%; margin: 0; opacity: 0; cursor: pointer; }
.choice:hover { border-color: var(--muted-foreground); }
.choice:has(:focus-visible) { outline: 2px solid var(--ring); }

/* Numbers keep their width as they change, so that no row wraps differently. */
.count { display: inline-block; min-width: 2ch; font-variant-numeric: tabular-nums; }
.long-counts .count { min-width: 3ch; }
.count, .barren { color: var(--muted-foreground); }
.barren { border-style: dashed; background: none; }
.choice:has(:checked) { border-color: var(--primary); background: var(--primary); color: var(--primary-foreground); }
.choice:has(:checked) .count { color: inherit; }
.allowance { display: flex; align-items: center; gap: 5px; min-height: 24px; margin-right: 8px; }
.allowance input { margin: 0; }
.tolerance input { width: 72px; height: 22px; min-height: 0; }

@media (max-width: 899px) {
  .choices { flex-wrap: nowrap; overflow-x: auto; scrollbar-width: thin; }
  .tolerance input { width: 54px; }
}
