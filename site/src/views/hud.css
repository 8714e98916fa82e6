/* A press goes through all of this to the picture, so that anywhere tips the basket. */
.hud {
  position: absolute;
  inset: 0;
  display: grid;
  grid-template:
    "daylight gauge figures" auto
    ". . ." 1fr
    "controls advice ledger" auto / 1fr minmax(13rem, 22rem) 1fr;
  gap: 0.6rem;
  align-items: start;
  padding: var(--edge);
  pointer-events: none;
  font-variant-numeric: tabular-nums;
}

h1, p, dl, dd { margin: 0 }

dt, .pass { color: var(--faded); font-size: 0.8rem; font-weight: 400; white-space: nowrap }

.daylight {
  grid-area: daylight;
  justify-self: start;
  display: grid;
  grid-template-columns: auto auto;
  column-gap: 1.4rem;
  align-items: center;
}

h1 { font-size: 1.4rem; line-height: 1.3 }

.clock { grid-area: 1 / 2 / 3; display: flex; gap: 0.4rem; align-items: center; font-size: 1.5rem }
.clock.late { color: var(--ember) }

.hud > :global(.gauge) { grid-area: gauge }

.figures { grid-area: figures; justify-self: end; display: flex; gap: 1.2rem }
.figures dd { min-width: 4.6rem; font-size: 1.4rem; line-height: 1.3 }

.advice { grid-area: advice; place-self: end center; font: 1.1rem/1.35 var(--font-heading); text-align: center }

.hud > :global(.choice) { grid-area: advice; align-self: end }

.controls { grid-area: controls; place-self: end start; display: flex; gap: 0.4rem; pointer-events: auto }
.controls button { width: 44px; height: 44px; padding: 0; border-radius: 50% }

.ledger {
  grid-area: ledger;
  place-self: end;
  display: grid;
  grid-template-columns: repeat(4, 5.6rem);
  font-size: 0.8rem;
  line-height: 1.35;
  white-space: nowrap;
}

.seeds { color: var(--gold) }

@media (max-width: 1150px) {
  .hud {
    grid-template:
      "daylight gauge gauge figures" auto
      "controls . . ." 1fr
      "advice advice ledger ledger" auto / auto 1fr 11.6rem auto;
  }

  .hud > :global(.gauge), .hud > :global(.choice) { justify-self: center; width: min(100%, 22rem) }
  .controls { align-self: start }
}

@media (max-width: 700px) and (orientation: portrait) {
  .hud {
    grid-template:
      "daylight figures" auto
      "gauge gauge" auto
      "advice advice" 1fr
      "controls controls" auto
      "ledger ledger" auto / 1fr auto;
  }

  .daylight { justify-self: stretch; column-gap: 0.5rem }
  .clock { justify-self: end; font-size: 1.15rem }
  h1, .figures dd { font-size: 1.15rem }
  .figures { gap: 0.6rem }
  .figures dd { min-width: 3.6rem }
  .advice { place-self: start center; font-size: 1rem }
  .hud > :global(.gauge) { width: 100% }
  .hud > :global(.choice) { align-self: start }
  .ledger { justify-self: stretch; grid-template-columns: repeat(4, 1fr); font-size: 0.75rem }
  dt, .pass { font-size: 0.75rem }
}
