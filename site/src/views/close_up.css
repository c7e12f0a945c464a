/* Its height doesn't follow its words, so pointing at a card never moves that card. */
.close-up { container-type: inline-size; display: flex; gap: 1rem; height: 222px; padding: 12px; border: 1px solid var(--border); border-radius: 8px; outline: none; background: var(--card); }
.loupe { flex: none; width: 196px; }
.notes { display: flex; flex: 1; flex-direction: column; gap: 0.45rem; min-width: 0; overflow-y: auto; }
.notes .row { --gap: 0.4rem; margin-top: auto; }
h2 { margin: 0; font-size: 1.15rem; overflow-wrap: anywhere; }
p { margin: 0; font-size: 0.875rem; line-height: 1.35; }
.good strong { color: var(--exact); }
.bad strong { color: var(--clash-text); }
.caution { color: var(--stranded); }
.legend { align-self: end; margin: 0; padding: 0; font-size: 0.75rem; list-style: none; }
.legend li { display: flex; align-items: center; gap: 6px; margin: 2px 0 0; }
.key { width: 12px; height: 12px; font-weight: 700; line-height: 12px; text-align: center; }
.clash { background: var(--clash); }
.stranded { outline: 2px dashed; outline-offset: -1px; color: var(--stranded); }

@container (max-width: 660px) {
  .legend { display: none; }
}

/* A phone has room for just the title and the buttons. The cards say the rest. */
@media (max-width: 899px) {
  .close-up { height: 42px; padding: 0 6px 0 10px; }
  .loupe, p, .legend { display: none; }
  .notes { flex-direction: row; align-items: center; justify-content: space-between; }
  .notes .row { flex: none; margin: 0; }
  h2 { overflow: hidden; max-height: 2lh; font-size: 0.85rem; }
}
