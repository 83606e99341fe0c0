/* steady_button.stet says how these fit together. */
.steady:active { scale: none }
.scroll-room { position: absolute; width: 1px; height: 100dvh; pointer-events: none }
:global(html) { scrollbar-gutter: stable }
