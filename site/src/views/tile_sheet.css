.tile-sheet { width: 34rem; }
header { display: flex; align-items: start; gap: 1rem; }
.portrait { flex: none; width: 96px; }
.about { flex: 1; }
h2 { margin: 0; overflow-wrap: anywhere; }
h3 { margin: 1rem 0 0.5rem; font-size: 0.9rem; }
p { margin: 0.2rem 0 0; font-size: 0.8125rem; }
.looks { display: grid; grid-template-columns: repeat(8, minmax(0, 48px)); gap: 6px; margin: 0; }
.looks button, .spot { display: block; height: auto; padding: 0; cursor: pointer; }
.joins { position: relative; }
.joins::after { content: ""; position: absolute; top: -4px; right: -4px; width: 14px; height: 14px; border: 3px solid var(--background); border-radius: 50%; background: var(--exact); }
.looks [aria-pressed="true"] { border-radius: 3px; box-shadow: 0 0 0 2px var(--foreground); }

/* Its height is fixed, so that choosing a look doesn't move the dialog. */
.spots { display: flex; align-items: start; gap: 8px; height: 164px; margin: 0; overflow-x: auto; }
.nowhere { display: grid; flex: 1; place-content: center; align-self: stretch; padding: 1rem; border: 1px dashed var(--border); border-radius: 6px; }
.spot { flex: none; width: 96px; font-size: 0.8125rem; white-space: normal; }
.spot small { display: block; color: var(--stranded); font-size: 0.72rem; line-height: 1.2; }
