/* It's pulled up into the row that has the zoom buttons. */
.progress { position: relative; display: flex; align-items: center; gap: 0.4rem; height: 2rem; margin: -2.5rem 7.5rem 0 0; }
p { flex: 1; margin: 0; font-size: 0.875rem; line-height: 1.15; }
span { display: inline-block; white-space: pre; }
.done { color: var(--exact); }
.dead { color: var(--stranded); }
.clashing { color: var(--clash-text); }

@media (max-width: 899px) {
  p, button { font-size: 0.75rem; }
  button { padding-inline: 0.45rem; }
}
