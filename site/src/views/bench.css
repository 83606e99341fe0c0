.bench { display: flex; flex-direction: column; gap: 6px; margin: 0 }

header { display: flex; align-items: baseline; justify-content: space-between }
h2 { font-size: 1.35rem }
.eyebrow, .situation { color: var(--faded-ink) }
.situation { margin-bottom: 4px; font-style: italic }
.overheard { color: #0b5d5c; font-size: 0.88rem }

.offer, .wait {
  display: grid;
  grid-template-columns: auto 1fr auto;
  align-items: center;
  gap: 0 10px;
  padding: 7px 10px;
  border: 1px solid var(--paper-line);
  border-radius: 8px;
  background: var(--light-paper);
  color: var(--ink);
  line-height: 1.25;
  text-align: start;
  white-space: normal;
  transition: translate 0.12s, box-shadow 0.12s;
}

.with-gadget { border-color: var(--loan-ink); background: var(--loan) }
.offer:enabled:hover, .wait:hover { border-color: var(--ink); box-shadow: 0 3px 8px #0003 }
.offer:disabled { border-style: dashed; background: none; color: var(--faded-ink); opacity: 0.8 }
.offer small, .wait small { grid-column: 2 / -1; color: var(--faded-ink); font-size: 0.88rem }
.offer strong, .wait strong { color: var(--loop-ink) }
.cost { font: 600 0.8rem var(--font-label) }

/* An offer lifts, but still covers its old place, or it would leave the pointer and drop again. */
.offer:enabled:hover { translate: 0 -1px }
.offer:enabled:hover::after { content: ""; position: absolute; inset: -1px -1px -2px; z-index: -1 }

.method {
  display: grid;
  grid-row: span 2;
  place-items: center;
  width: 32px;
  height: 32px;
  border-radius: 50%;
  background: var(--dark-paper);
}

.outlook-has_origin .method { background: var(--gold) }
.outlook-loops .method { background: var(--loop-paper); color: var(--loop-ink) }

.last-call { display: grid; justify-items: center; gap: 10px; margin-top: auto; padding-block: 16px }
