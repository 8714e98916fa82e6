/* A press goes through all of this to the picture, so that anywhere tips the basket. */
.hud {
  position: absolute;
  inset: 0;
  display: grid;
  grid-template:
    "upwind upwind figures" auto
    ". advice heights" 1fr
    "controls advice ledger" auto / 1fr minmax(13rem, 22rem) 1fr;
  gap: 0.6rem;
  align-items: start;
  padding: var(--edge);
  pointer-events: none;
  font-variant-numeric: tabular-nums;
}

h1, p, dl, dd { margin: 0 }

dt, .pass, .kind { color: var(--faded); font-size: 0.8rem; font-weight: 400; white-space: nowrap }

/* At High, the basket reaches the top of the window, so these stop short of it. Its lip is 60% of
   the way across, and a meter is as long as camera.stet makes it. */
.upwind {
  grid-area: upwind;
  display: flex;
  flex-wrap: wrap;
  gap: 0.6rem;
  align-items: start;
  justify-content: space-between;
  width: calc(60vw - 0.9 * min(100vw / 4.9, 100dvh / 4.5) - var(--edge));
}

.upwind > :global(.gauge) { flex: 1 15rem; max-width: 22rem }

.daylight {
  display: grid;
  grid-template-columns: auto auto;
  column-gap: 1.4rem;
  align-items: center;
}

h1 { font-size: 1.4rem; line-height: 1.3 }

.clock { grid-area: 1 / 2 / 3; display: flex; gap: 0.4rem; align-items: center; font-size: 1.5rem }
.kind { grid-area: 2 / 2; color: var(--gold); text-align: end }
.kind + .clock { grid-row: 1; line-height: 1 }
.clock.late { color: var(--ember) }

.figures { grid-area: figures; justify-self: end; display: flex; gap: 1.2rem }
.figures dd { min-width: 4.6rem; font-size: 1.4rem; line-height: 1.3 }

.advice { grid-area: advice; place-self: end center; font: 1.1rem/1.35 var(--font-heading); text-align: center }

.hud > :global(.choice) { grid-area: advice; align-self: end }

.controls { grid-area: controls; place-self: end start; display: flex; gap: 0.4rem; pointer-events: auto }
.controls button { width: 44px; height: 44px; padding: 0; border-radius: 50% }

.hud > :global(.heights) { grid-area: heights; place-self: end }

.ledger {
  grid-area: ledger;
  place-self: end;
  display: grid;
  grid-template-columns: repeat(4, 5.6rem);
  font-size: 0.8rem;
  line-height: 1.35;
  white-space: nowrap;
}

.seeds { color: var(--gold) }

@media (max-width: 1150px) {
  .hud {
    grid-template:
      "upwind figures" min-content
      "upwind controls" 1fr
      "advice heights" min-content
      "advice ledger" auto / minmax(0, 1fr) auto;
  }

  .hud > :global(.choice) { justify-self: center; width: min(100%, 22rem) }
  .controls { place-self: start end }
}

/* Here the panels span the window, and the camera leaves them room above the basket. */
@media (max-width: 700px) and (orientation: portrait) {
  .hud {
    grid-template:
      "daylight figures" auto
      "gauge gauge" auto
      "advice advice" 1fr
      "controls controls" auto
      "ledger ledger" auto / 1fr auto;
    gap: 0.4rem;
  }

  .upwind { display: contents }
  .upwind > :global(.gauge) { grid-area: gauge; max-width: none }
  .daylight { grid-area: daylight; column-gap: 0.5rem }
  .controls { place-self: end start }
  .hud > :global(.heights) { grid-area: controls }
  .clock { justify-self: end; font-size: 1.15rem }
  h1, .figures dd { font-size: 1.15rem }
  .figures { gap: 0.6rem }
  .figures dd { min-width: 3.6rem }
  .advice { place-self: start center; font-size: 1rem }
  .hud > :global(.choice) { align-self: start }
  .ledger { justify-self: stretch; grid-template-columns: repeat(4, 1fr); font-size: 0.75rem }
  dt, .pass, .kind { font-size: 0.75rem }
}
