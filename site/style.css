@import "stet/look";

@palette { color: #d9a441; gray: warm }

:root {
  --font-sans: "Iowan Old Style", "Palatino Linotype", Palatino, Georgia, "Liberation Serif", serif;
  --font-heading: var(--font-sans);
  --font-label: "Gill Sans", "Gill Sans MT", Seravek, "Liberation Sans", sans-serif;
  --font-size: 1rem;
  --radius: 10px;

  --night: #111c26;
  --panel: #182a38;
  --mist: #a5bac8;
  --paper: #f6ecd6;
  --light-paper: #fffaf0;
  --dark-paper: #e4d7ba;
  --paper-line: #cdb98f;
  --ink: #2a211b;
  --faded-ink: #65564a;
  --gold: #f2c45a;
  --loop: #ff7a9c;
  --loop-ink: #a11645;
  --loop-paper: #ffd0dc;
  --hint: #7fe3dc;
  --loan: #e9e4fb;
  --loan-ink: #4d3a9c;
}

html { background: var(--night) }

.page {
  min-height: 100dvh;
  padding: 0 clamp(10px, 2vw, 24px) 32px;
  background: radial-gradient(90rem 40rem at 50% -10rem, #24394a, var(--night));
  color: var(--paper);
  line-height: 1.35;
}

.page > :is(header, main) { max-width: 1400px; margin-inline: auto }

h1, h2, h3, p, dl, dd, blockquote { margin: 0; overflow-wrap: anywhere }

h1, h2 { letter-spacing: 0 }

.paper {
  padding: 16px 18px;
  border-radius: var(--radius);
  background: var(--paper);
  color: var(--ink);
  box-shadow: inset 0 0 40px #b98f4a2e, 0 6px 20px #0006;
}

dialog { background: var(--paper); color: var(--ink) }

:is(.paper, dialog) button:not(.primary, .plain) { background: var(--dark-paper) }

.eyebrow {
  font: 600 0.72rem/1.4 var(--font-label);
  letter-spacing: 0.12em;
  text-transform: uppercase;
}

@media (prefers-reduced-motion: reduce) {
  * { animation: none !important; transition: none !important }
}

/* Each future has its own sky, buildings and clothes. */
.era-golden { --sky: #ffe3a1; --city: #e2a94f; --coat: #1f9c96; --trim: #ff5fa2 }
.era-tuesday { --sky: #4a1d4f; --city: #a8417c; --coat: #f0e6f5; --trim: #ff5c88 }
.era-empire { --sky: #a9cdf7; --city: #4d76b3; --coat: #22305c; --trim: #ffd84d }
.era-republic { --sky: #f8dcf0; --city: #c79be6; --coat: #7b3fa0; --trim: #8fe6c0 }
.era-guild { --sky: #ffd0a3; --city: #c4693f; --coat: #33547d; --trim: #d8392c }
.era-siesta { --sky: #e2f3cf; --city: #8cc273; --coat: #6f9fd8; --trim: #fff4dc }
.era-footnote { --sky: #c3c8cc; --city: #8b9299; --coat: #8a8272; --trim: #565c63 }
