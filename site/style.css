@import "stet/look";

@palette { color: #8f7cf0 }

:root {
  --radius: 6px;
  --font-heading: ui-monospace, "SF Mono", Menlo, Consolas, "DejaVu Sans Mono", monospace;
  --hole: #1d1a2b;
  --exact: #8fe08a;
  --stranded: #ffc247;
  --drawn: #bfb2ff;

  /* No palette has this color, so a mark can't be mistaken for part of a tile. */
  --clash: #ff1fb4;
  --clash-text: #ff85d4;
}

img, svg { image-rendering: pixelated; }

.top { display: flex; flex-wrap: wrap; align-items: center; justify-content: space-between; gap: 0.25rem 1rem; padding: 0.5rem 1rem; border-bottom: 1px solid var(--border); }
.top hgroup { display: flex; flex-direction: row; align-items: baseline; gap: 1rem; }
.top h1 { font-size: 1.1rem; }
.top p { margin: 0; font-size: 0.875rem; }
.toolbar { --gap: 0.25rem; }
.easel { display: grid; grid-template-columns: minmax(0, 1fr); padding: 0.5rem; }

/* These are for views/steady.stet, whose children come from other views. */
.overlaid { display: grid; }
.overlaid > * { grid-area: 1 / 1; min-width: 0; }
.room { visibility: hidden; }

@media (max-width: 899px) {
  .top { column-gap: 0; padding-inline: 0.5rem; }
  .top h1 { font-size: 0.875rem; }
  .toolbar { --gap: 0; }
}

/* On a phone, the scene stays in view while the library scrolls under it. */
@media (max-width: 899px) and (min-height: 600px) and (max-aspect-ratio: 3 / 4) {
  .app, .app > main { display: grid; grid-template: auto minmax(0, 1fr) / minmax(0, 1fr); }
  .app { height: 100dvh; }
  .easel { border-bottom: 1px solid var(--border); }
}

@media (min-width: 900px) {
  .app { display: grid; grid-template-rows: auto minmax(0, 1fr); height: 100dvh; }

  /* The scene grows until the close-up under it would be pushed out of the window. */
  .easel { max-width: max(40rem, (100dvh - 340px) * 16 / 9); margin-inline: auto; padding: 1rem; }
}
