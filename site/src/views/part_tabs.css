.part-tabs {
  display: grid;
  grid-auto-columns: minmax(0, 1fr);
  grid-auto-flow: column;
  gap: 0;
  border: 0;
  box-shadow: none;
}

.part-tabs :global([role="tab"]) {
  display: grid;
  justify-content: stretch;
  justify-items: center;
  gap: 3px;
  height: auto;
  margin: 0;
  padding: 8px 2px;
  border: 0;
  border-radius: 0;
  color: var(--paper);
  white-space: normal;
  line-height: 1.15;
  outline-offset: -3px;
}

.part-tabs :global([role="tab"]:hover) { background: #ffffff0d }

.part-tabs :global([role="tab"][aria-selected="true"]) {
  background: #ffffff17;
  box-shadow: inset 0 3px var(--paper);
}

.standing {
  padding: 1px 8px;
  border-radius: 99px;
  color: var(--mist);
  font: 600 0.74rem/1.4 var(--font-label);
}

.hinted { color: var(--hint); box-shadow: inset 0 0 0 1px }
.paradox { background: var(--loop); color: var(--night) }
.settled { background: var(--gold); color: var(--night) }

@media (max-width: 700px) {
  .part-tabs { grid-auto-flow: row; grid-template-columns: repeat(3, minmax(0, 1fr)) }
  b { font-size: 0.92rem }
}
