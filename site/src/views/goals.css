.goals { display: grid; gap: 3px; margin: auto 0 0; padding: 8px 0 0; border-top: 1px solid var(--paper-line) }

li { display: flex; align-items: center; gap: 8px; margin: 0 }
b { margin-left: auto; font: 600 0.8rem var(--font-label) }

.medal {
  display: inline-grid;
  place-items: center;
  width: var(--medal-size, 20px);
  aspect-ratio: 1;
  border: 1px dashed;
  border-radius: 50%;
  color: #9c8a68;
  font-size: calc(var(--medal-size, 20px) * 0.55);
}

.earned { border-style: solid; background: radial-gradient(#ffeaa8, #dfa62f); color: #6d4f17 }
