.offer { display: flex; flex-direction: column; min-width: 0; margin: 0; padding: 5px; border: 1px solid var(--border); border-radius: 7px; background: var(--card); line-height: 1.25; }
.offer:hover { border-color: var(--muted-foreground); }
.name { margin-top: 5px; font-size: 0.8125rem; font-weight: 600; }
small { display: block; color: var(--muted-foreground); font-size: 0.72rem; line-height: 1.25; }
.artist { color: var(--foreground); }
.off, .strands { margin-top: 3px; font-weight: 600; }
.off { color: var(--clash-text); }
.strands { color: var(--stranded); }
.stepper { display: flex; align-items: center; justify-content: space-between; margin-top: auto; }
