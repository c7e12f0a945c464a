/* It hangs from the top, so that the drawing stays under the pointer as the words change. */
.editor { width: 50rem; max-width: calc(100vw - 1rem); max-height: calc(100dvh - 1rem); margin-top: max(0.5rem, 50dvh - 19rem); padding: 0.75rem 1rem 1rem; scrollbar-gutter: stable; }
header { display: flex; align-items: center; justify-content: space-between; margin: 0 0 0.4rem; }
h2 { margin: 0; font-size: 1.05rem; }

/* Stet's look pulls this button out into the padding, which is too narrow here to hold it. */
header button { margin: 0; }

p { margin: 0.4rem 0 0; font-size: 0.8125rem; line-height: 1.1rem; }
.no-room { margin: 0 0 0.6rem; padding: 0.4rem 0.6rem; }
.halves { display: grid; grid-template-columns: minmax(0, 1fr) 19rem; gap: 0 1rem; margin: 0; }

/* The marks are smaller here, so that the color under each one shows. */
.canvas { --mark-scale: 0.6; max-width: calc(100dvh - 8rem); margin-inline: auto; cursor: crosshair; touch-action: none; user-select: none; }
.rule { stroke: #0002; stroke-width: 1; vector-effect: non-scaling-stroke; }
.picking { cursor: cell; }
.findings, .outcome { min-height: 2.2rem; }
.good { color: var(--exact); }
.bad { color: var(--clash-text); }
.caution { color: var(--stranded); }

.segmented { display: flex; }
.segmented button { flex: 1; min-width: 0; }
.inks { display: grid; grid-template-columns: repeat(10, minmax(0, 1fr)); gap: 3px; margin: 0.5rem 0; }
.inks button { width: 100%; min-width: 0; height: 28px; min-height: 0; padding: 0; border-radius: 3px; box-shadow: inset 0 0 0 1px #fff3; cursor: pointer; }
.inks [aria-pressed="true"] { box-shadow: inset 0 0 0 2px var(--background), 0 0 0 2px var(--foreground); }
.tools { --gap: 0.3rem; }
.tools [aria-pressed="true"] { background: var(--primary); color: var(--primary-foreground); }

form { display: grid; grid-template-columns: 1fr 1fr; gap: 0.5rem; margin-top: 0.3rem; }
.whole { grid-column: 1 / -1; }
.permits { display: grid; grid-template-columns: 1fr 1fr; gap: 0.3rem 0.5rem; }
.row small { flex: 1; }

@media (max-width: 599px) {
  .editor { margin-top: 0.5rem; padding-inline: 0.6rem; }
  .halves { grid-template-columns: minmax(0, 1fr); }
}
