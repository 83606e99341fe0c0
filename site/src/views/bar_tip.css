/* bar_tip.stet says how these fit together. app.stet gives Stet's tooltip the class hover-tip. */
:global(.page:has(#bar-tip) .hover-tip) { display: none }
:global(.calendar .floating-panel) { pointer-events: none }
