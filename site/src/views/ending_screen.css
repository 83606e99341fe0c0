.ending {
  display: grid;
  grid-template-columns: minmax(0, 1fr) clamp(340px, 35%, 480px);
  gap: 16px;
  animation: dawn 0.9s;
}

header { grid-column: 1 / -1; padding-top: 26px; text-align: center }
h1 { color: var(--gold); font-size: clamp(2rem, 5vw, 3.2rem); outline: none; scroll-margin-top: 100px }

.hall { display: grid; grid-template-rows: auto 1fr; gap: 16px }

.epilogue { --medal-size: 30px; display: grid; grid-template-columns: 3fr 2fr; gap: 16px 32px }
.epilogue p { font-size: 1.15rem }
.epilogue :global(.goals) { margin: 0; padding: 0; border: 0 }
.row { grid-column: 1 / -1 }

.ending :global(.plaque) { display: grid; align-content: center; font-size: 1.15rem }

@keyframes dawn { from { opacity: 0 } }

@media (max-width: 900px) {
  .ending, .epilogue { grid-template-columns: minmax(0, 1fr) }
}
