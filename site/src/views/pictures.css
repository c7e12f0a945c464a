.tile, .in-place { display: block; width: 100%; aspect-ratio: 1; border-radius: 3px; background: var(--hole); }
.mark { fill: var(--clash); stroke: #8a005c; stroke-width: 0.2; translate: 0.1px 0.1px; scale: var(--mark-scale, none); transform-box: fill-box; transform-origin: center; }
.bounds { fill: none; stroke: #0003; stroke-width: 1; vector-effect: non-scaling-stroke; }
.stripe { fill: var(--stranded); }
.plate { fill: var(--hole); }
.cross { fill: none; stroke: var(--stranded); stroke-width: 1.6; stroke-linecap: square; }
