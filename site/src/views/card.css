.offer { position: relative; display: flex; flex-direction: column; min-width: 0; margin: 0; padding: 5px; border: 1px solid var(--border); border-radius: 7px; background: var(--card); line-height: 1.25; }
.offer:hover { border-color: var(--muted-foreground); }
.offer:has(.placed) { border-color: var(--foreground); box-shadow: 0 0 0 1px var(--foreground); }
.pick { position: static; display: block; width: 100%; padding: 0; cursor: pointer; }

/* A click anywhere on the card picks it, apart from on its other buttons. */
.pick::after { content: ""; position: absolute; inset: 0; }
.placed { position: absolute; top: -8px; left: 50%; translate: -50%; padding: 0 6px; border-radius: 4px; background: var(--foreground); color: var(--background); font-size: 0.7rem; font-weight: 700; line-height: 15px; }
.name { margin-top: 5px; font-size: 0.8125rem; font-weight: 600; overflow-wrap: anywhere; }
small { display: block; color: var(--muted-foreground); font-size: 0.72rem; line-height: 1.25; }
.artist { color: var(--foreground); }
.drawn-here { color: var(--drawn); font-weight: 600; }
.off, .strands { margin-top: 3px; font-weight: 600; }
.off { color: var(--clash-text); }
.strands { color: var(--stranded); }
.stepper { position: relative; display: flex; align-items: center; justify-content: space-between; margin-top: auto; }
.draw { position: relative; display: block; width: 100%; height: auto; min-height: 24px; margin-top: auto; padding: 0; border-radius: 4px; color: var(--drawn); font-size: 0.7rem; text-align: center; white-space: normal; cursor: pointer; }
.stepper + .draw { margin-top: 0; }
.draw:hover { background: var(--border); }
