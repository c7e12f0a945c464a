/* The zoom buttons go under the scene, where they cover no cell. */
.frame { container-type: inline-size; padding-bottom: 3rem; }
.board { position: relative; width: 100cqw; background: var(--hole); }
.board > svg { display: block; width: 100%; }
.cells { position: absolute; inset: 0; display: grid; grid-template: repeat(9, 1fr) / repeat(16, 1fr); }
.cell { display: grid; place-content: center; min-width: 0; min-height: 0; height: auto; padding: 0; border: 0; border-radius: 0; background: none; cursor: pointer; }
.cell:hover { box-shadow: inset 0 0 0 2px #fffc; }
.hole { outline: 1px dashed #ffffff45; outline-offset: -4px; }
.cell[aria-pressed="true"] { z-index: 1; box-shadow: 0 0 0 2px #fff, 0 0 0 4px #16141f; }
.hole[aria-pressed="true"] { outline: none; }
.cell:focus-visible { z-index: 2; outline: 2px solid #ffd95a; outline-offset: 0; }
