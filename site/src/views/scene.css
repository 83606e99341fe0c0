.scene { display: block; width: 100%; border-radius: var(--radius) }
