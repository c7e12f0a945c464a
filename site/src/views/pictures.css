.tile, .in-place { display: block; width: 100%; aspect-ratio: 1; border-radius: 3px; background: var(--hole); }
.mark { fill: var(--clash); stroke: #2a0018; stroke-width: 0.2; translate: 0.1px 0.1px; }
.bounds { fill: none; stroke: #0005; stroke-width: 1; vector-effect: non-scaling-stroke; }
.dead-end { fill: var(--stranded-fill); }
.cross { fill: none; stroke: var(--stranded); stroke-width: 1.6; stroke-linecap: square; }
