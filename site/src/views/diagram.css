.diagram { display: block; width: 100%; font: 13px var(--font-label); text-anchor: middle }

.future { fill: #2b2c52 }
.ground { fill: #3a2f22 }
.band { fill: var(--mist); font-size: 11px; letter-spacing: 2px; text-anchor: start }
.caption { fill: var(--paper); font: italic 19px var(--font-sans) }

.looped { color: var(--loop) }
.rooted { color: var(--gold) }
.spare { color: #627b8d }

.column { cursor: pointer }
.column > rect { fill: transparent; stroke: #ffffff0d; transition: fill 0.15s }
.column:hover > rect { fill: #ffffff0a }
.column.selected > rect { fill: #ffffff17 }

.verdict text { fill: currentColor; font-size: 14px; font-weight: 600 }
.verdict .how { fill: #d3c3a2; font-size: 12px; font-weight: 400 }

.vacancy circle { fill: none; stroke: #627b8d; stroke-width: 1.5; stroke-dasharray: 4 4 }
.vacancy text { fill: var(--mist) }
.vacancy .query { font-size: 20px }

/* Clicks fall through to the column. */
.arrow, .root, .holder { pointer-events: none; animation: appear 0.6s }

.shaft { fill: none; stroke: currentColor; stroke-width: 1.5; stroke-linecap: round }
.head { fill: currentColor }
.rooted .shaft { stroke-width: 3.5 }
.looped .shaft { stroke-width: 3; stroke-dasharray: 5 7; animation: circle 0.6s linear infinite }

.ring { fill: var(--night); stroke: var(--gold); stroke-width: 2 }
.looped .ring { stroke: var(--loop); stroke-width: 3 }
.glyph { fill: none; stroke: var(--paper); stroke-width: 1.8; stroke-linejoin: round }
.holder text { fill: var(--paper); stroke: #1f2f42; stroke-width: 5; stroke-linejoin: round; paint-order: stroke }

.legend {
  display: flex;
  justify-content: center;
  gap: 24px;
  margin-block: auto;
  padding: 8px;
  font: 0.8rem var(--font-label);
}

.legend span::before {
  content: "";
  display: inline-block;
  width: 26px;
  margin: 0 8px 3px 0;
  border-top: 3px solid;
}

.legend .looped::before { border-top-style: dashed }
.legend .spare { color: var(--mist) }
.legend .spare::before { border-top-width: 1px }

@keyframes circle { to { stroke-dashoffset: -12 } }
@keyframes appear { from { opacity: 0 } }

.heading { display: none; fill: var(--paper); font-weight: 600 }

/* A phone has room for a few columns, so the diagram slides to center the selected one. */
@media (max-width: 700px) {
  .diagram {
    width: 230%;
    max-width: none;
    margin-left: clamp(-130%, 50% - 230% * var(--focus), 0%);
    transition: margin-left 0.3s;
  }

  .heading { display: inline }
  .band, .caption { display: none }
  .legend { flex-wrap: wrap; gap: 2px 16px }
}
