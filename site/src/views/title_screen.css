main.title { display: grid; grid-template-columns: minmax(0, 1fr); gap: 20px; max-width: 1180px; padding-top: 26px }

header { text-align: center }
h1 { color: var(--gold); font-size: clamp(2.2rem, 6vw, 3.8rem); font-style: italic; line-height: 1.1; outline: none; scroll-margin-top: 100px }
header p { max-width: 46rem; margin: 8px auto 0; font-size: 1.2rem }

.lost-save { justify-self: center; font-weight: 600; text-align: center }

.futures { display: grid; grid-template-columns: repeat(7, minmax(124px, 1fr)); gap: 6px; margin: 0; padding: 0; overflow-x: auto }
.futures li { display: grid; align-content: start; justify-items: center; margin: 0; line-height: 1.25; text-align: center }
.futures svg { width: 86% }
.futures b { font-size: 0.88rem }
.futures small { color: var(--mist) }
.futures .reached small { color: var(--gold) }
.sky { fill: var(--sky); stroke: #10696b; stroke-width: 10 }
.reached .sky { stroke: var(--gold) }

.signature { display: flex; flex-wrap: wrap; align-items: center; justify-content: center; gap: 10px; color: inherit; font-size: 1.15rem }
.signature input { width: 14rem; background: var(--paper); color: var(--ink); font-size: inherit }

.inventions, .rules { display: grid; grid-template-columns: repeat(auto-fit, minmax(230px, 1fr)); gap: 18px }

.invention {
  --medal-size: 24px;
  display: grid;
  grid-template-columns: minmax(0, 1fr);
  gap: 0;
  padding: 10px 10px 12px;
  border-radius: var(--radius);
  background: var(--paper);
  color: var(--ink);
  text-align: start;
  white-space: normal;
  transition: translate 0.15s, box-shadow 0.15s;
}

/* A card lifts, but still covers its old place, or it would leave the pointer and drop again. */
.invention:hover { translate: 0 -3px; box-shadow: 0 0 0 3px var(--gold) }
.invention:hover::after { content: ""; position: absolute; inset: 0 0 -4px; z-index: -1 }
.invention:not(:hover, :focus-visible) { --motion: paused }
.invention > svg { width: 100%; height: auto; margin-bottom: 8px; border-radius: 6px; background: #34585f }
.invention b { font-size: 1.3rem }
.invention small { color: var(--faded-ink); font-size: 0.95rem }

.bets { display: grid; justify-items: start; gap: 4px; margin-top: 8px }

.record { display: flex; align-items: center; gap: 4px; margin-top: 8px }
.record .eyebrow { margin-left: auto; padding: 6px 14px; border-radius: 99px; background: var(--gold) }

.rules { color: var(--mist) }
.rules b { color: var(--paper) }
