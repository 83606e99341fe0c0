.speech { position: relative; display: grid; padding-block: 12px 14px }

/* The tail of the speech bubble. */
.speech::before {
  content: "";
  position: absolute;
  top: calc(100% - min(14vw, 200px));
  right: calc(100% - 1px);
  width: 44px;
  height: 34px;
  background: #f1e5cb;
  clip-path: polygon(0 80%, 100% 0, 100% 100%);
}

.words { display: flex; flex-direction: column; gap: 6px; line-height: 1.28; animation: speak 0.5s }

h2 { font-size: 1.35rem }
.from { color: var(--faded-ink); font: 0.78rem/1.35 var(--font-label) }

blockquote {
  padding: 5px 10px;
  border: 1px solid #b58a35;
  border-radius: 4px;
  background: linear-gradient(135deg, #e8c878, #f5e0a2, #e8c878);
  color: #33230a;
  font-size: 0.92rem;
  font-style: italic;
}

.slip, .gossip {
  display: grid;
  justify-content: start;
  gap: 4px;
  margin-top: auto;
  padding: 7px 10px;
  border: 1px solid #58b3ad;
  border-radius: 8px;
  background: #d9f3ec;
  color: var(--ink);
  line-height: inherit;
  text-align: start;
  white-space: normal;
}

.slip:hover { border-color: var(--ink) }
.eyebrow { display: flex; align-items: center; gap: 6px; color: #0b5d5c }

.gossip { border-color: var(--paper-line); background: var(--light-paper) }
.gossip .eyebrow { color: var(--faded-ink) }

.loan {
  --gadget-size: 40px;
  display: grid;
  grid-template-columns: auto 1fr;
  align-items: center;
  gap: 4px 10px;
  padding: 7px 10px;
  border: 1px solid var(--loan-ink);
  border-radius: 8px;
  background: var(--loan);
  font-size: 0.92rem;
}

.loan :global(svg) { grid-row: span 2 }
.loan b { color: var(--loan-ink); font: 600 0.78rem/1.3 var(--font-label) }

@keyframes speak { from { opacity: 0 } }

@media (max-width: 900px) {
  .speech::before { top: -22px; right: 12%; width: 30px; height: 23px; clip-path: polygon(50% 0, 100% 100%, 0 100%) }
}
