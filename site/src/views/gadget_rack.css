h2 { font-size: 1.35rem }
h3 { font-size: 1.05rem }
.terms { color: var(--faded-ink); font-style: italic }

ul { display: grid; grid-template-columns: repeat(auto-fit, minmax(min(330px, 100%), 1fr)); gap: 8px; margin: 8px 0 0; padding: 0 }

li {
  --gadget-size: 44px;
  display: grid;
  grid-template-columns: auto 1fr auto;
  align-content: start;
  gap: 1px 10px;
  margin: 0;
  padding: 7px 10px;
  border: 1px solid var(--paper-line);
  border-radius: 8px;
  background: var(--light-paper);
  line-height: 1.25;
}

li :global(svg) { grid-row: span 3 }
li p { grid-column: 2 / -1 }
.home { color: var(--faded-ink); font: 0.78rem/1.35 var(--font-label) }
.effect { font-size: 0.92rem }

.mark { align-self: center; padding: 1px 8px; border-radius: 99px; background: var(--dark-paper); font: 600 0.74rem/1.4 var(--font-label) }

.on-loan { border-color: var(--loan-ink); background: var(--loan) }
.on-loan .mark { background: var(--loan-ink); color: #fff }

.used { border-style: dashed; background: none; color: var(--faded-ink) }
.used :global(svg) { filter: grayscale(1); opacity: 0.5 }
