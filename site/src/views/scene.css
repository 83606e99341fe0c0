.scene { display: block; width: 100%; min-height: 100%; border-radius: var(--radius) }

.shelved { cursor: pointer }

.sky { fill: var(--sky); stroke: #10696b; stroke-width: 12 }
.spill { fill: var(--sky); opacity: 0.25 }

.rim {
  fill: none;
  stroke: var(--hint);
  stroke-width: 5;
  stroke-dasharray: 26 12 2 12;
  stroke-linecap: round;
  animation: crackle 1.6s linear infinite;
}

.arriving { animation: arrive 0.55s cubic-bezier(0.3, 1.4, 0.6, 1) }

@keyframes crackle { to { stroke-dashoffset: -52 } }
@keyframes arrive { from { scale: 0.3; translate: 0 -70px; opacity: 0 } }
