/* The zoom buttons go under the scene, where they cover no cell. */
.frame { container-type: inline-size; padding-bottom: 3rem; }
.board { position: relative; overflow: clip; width: 100cqw; background: var(--hole); }
.board > svg { display: block; width: 100%; }
.cells { position: absolute; inset: 0; display: grid; grid-template: repeat(9, 1fr) / repeat(16, 1fr); }
.cell { display: grid; place-content: center; min-width: 0; min-height: 0; height: auto; padding: 0; border: 0; border-radius: 0; background: none; cursor: pointer; }
.cell:hover { box-shadow: inset 0 0 0 2px #fffc; }
.hole { outline: 1px dashed #ffffff45; outline-offset: -4px; }
.cell[aria-pressed="true"] { position: relative; z-index: 1; box-shadow: none; }
.cell:focus-visible { z-index: 2; outline: 2px solid #ffd95a; outline-offset: calc(0.8cqw + 3px); }

/* The ring stands clear of the cell, so that both sides of each seam show. */
.cell[aria-pressed="true"]::after { content: ""; position: absolute; inset: calc(-0.8cqw - 2px); border: 2px solid #fff; border-radius: 5px; box-shadow: 0 0 0 2px #16141f; pointer-events: none; }
