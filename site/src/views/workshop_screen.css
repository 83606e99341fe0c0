.workshop {
  display: grid;
  grid-template-columns: minmax(0, 1fr) clamp(340px, 32%, 440px);
  grid-template-rows: auto 1fr;
  gap: 14px;
}

.workshop > :global(:is(.calendar, .rack, .plaque)) { grid-column: 1 / -1 }

.workshop > :global(.bench) { grid-row: span 2 }

.sources { display: flex; flex-direction: column; overflow: clip; border-radius: var(--radius); background: var(--panel) }

@media (max-width: 900px) {
  .workshop { grid-template: none / minmax(0, 1fr) }
  .workshop > :global(.bench) { grid-row: auto }
}
