h2 { font-size: 1.35rem }
.terms { color: var(--faded-ink); font-style: italic }

ul { display: grid; grid-template-columns: repeat(auto-fit, minmax(min(260px, 100%), 1fr)); gap: 8px 24px; margin: 8px 0 0; padding: 0 }
li { display: grid; justify-items: start; gap: 3px; margin: 0 }

.wager {
  display: inline-flex;
  align-items: center;
  gap: 6px;
  padding: 2px 10px;
  border: 1px dashed #9c8a68;
  border-radius: 99px;
  color: var(--faded-ink);
  font: 600 0.8rem/1.4 var(--font-label);
}

.won { border: 1px solid #6d4f17; background: var(--gold); color: var(--ink) }
