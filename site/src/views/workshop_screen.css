.top-bar {
  display: flex;
  flex-wrap: wrap;
  align-items: center;
  gap: 6px 10px;
  padding-block: 10px;
  background: none;
  color: var(--paper);
}

h1 { font-size: 1.5rem; outline: none }

.countdown { display: flex; align-items: baseline; gap: 10px; margin-inline: auto }
.countdown strong { color: var(--gold); font-size: 1.4rem }
.countdown span { color: var(--mist) }

.workshop {
  display: grid;
  grid-template-columns: minmax(0, 1fr) clamp(340px, 32%, 440px);
  gap: 14px;
}

.workshop > :global(:is(.calendar, .plaque)) { grid-column: 1 / -1 }

.sources { display: flex; flex-direction: column; overflow-x: auto; border-radius: var(--radius); background: var(--panel) }

@media (max-width: 900px) {
  .workshop { grid-template-columns: minmax(0, 1fr) }
}
