.lanes { --names: 170px; overflow-x: auto; scroll-padding-left: var(--names) }
.line { display: flex; min-width: calc(var(--names) + 640px) }

/* The names stay put, and the weeks slide under them. */
.who, .corner { position: sticky; left: 0; z-index: 1; width: var(--names); background: var(--paper) }

h2 { margin-bottom: 6px; font-size: 1.35rem }

.who { display: flex; align-items: center; gap: 8px; height: 50px }
.who svg { flex: none; width: 40px }
.who small { display: block; color: var(--faded-ink); line-height: 1.1 }
.who, .lane { border-top: 1px solid var(--paper-line) }

.track { position: relative; flex: 1; font: 0.78rem var(--font-label) }
.ruler { display: flex; padding-bottom: 4px; color: var(--faded-ink); text-align: center }
.ruler span { flex: 1 }
.lane { background-image: linear-gradient(to left, color-mix(in srgb, var(--paper-line) 53.33%, transparent) 1px, transparent 1px) }

.bar, .flag { position: absolute; inset-block: 11px; display: flex; align-items: center; gap: 5px; white-space: nowrap }

.bar { justify-content: center; overflow: hidden; border: 1px solid #6d4f17; border-radius: 6px; background: var(--gold) }
.looped { background: var(--loop-paper); color: var(--loop-ink) }
.waited { border-color: #666; background: #ccc }

.flag { padding-inline: 6px 10px; border-left: 3px solid; border-radius: 0 6px 6px 0; background: var(--light-paper) }
.stage-written { background: var(--gold) }
.stage-spoiled { background: var(--dark-paper); color: var(--faded-ink) }

.footnote { display: flex; align-items: center; gap: 8px; padding-block: 3px; font: 0.78rem var(--font-label) }

.advice {
  display: grid;
  grid-template-columns: repeat(auto-fit, minmax(240px, 1fr));
  gap: 8px 24px;
  padding-top: 12px;
  border-top: 1px solid var(--paper-line);
  color: var(--faded-ink);
}
