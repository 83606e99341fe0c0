.top-bar {
  display: flex;
  align-items: center;
  gap: 6px 10px;
  padding-block: 10px;
  background: none;
  color: var(--paper);
}

h1 { font-size: 1.5rem; outline: none; scroll-margin-top: 40px }

.countdown { display: flex; align-items: baseline; gap: 10px; margin-inline: auto }
.countdown strong { color: var(--gold); font-size: 1.4rem }
.countdown span { color: var(--mist) }

button:not(.ghost) { border: 1px solid var(--gold); background: none; color: var(--gold) }

@media (max-width: 900px) {
  .top-bar { gap: 2px }
  .countdown { flex-direction: column; gap: 0; margin-left: 4px; line-height: 1.1 }

  /* These are still there for a screen reader. */
  h1, .words { position: absolute; width: 1px; height: 1px; overflow: hidden; clip-path: inset(50%) }
}
