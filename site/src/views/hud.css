/* The variables that place the basket, and the limits of the media queries, are in layout.stet. */

/* A press goes through all of this to the picture, so that anywhere tips the basket. */
.hud {
  /* Nothing here can scroll, so it's all measured in --rem and never in rem. Past 16 px, that follows
     the browser's text only as far as each layout's --most-rem, which is what it has room for. */
  --rem: min(1rem, max(16px, var(--most-rem)));
  --most-rem: min(100vw / 53, 100dvh / 28);
  position: absolute;
  inset: 0;
  display: grid;
  grid-template:
    "upwind upwind figures" auto
    ". advice heights" 1fr
    "controls advice ledger" auto / 1fr minmax(calc(13 * var(--rem)), calc(22 * var(--rem))) 1fr;
  gap: calc(0.6 * var(--rem));
  align-items: start;
  padding: var(--edge);
  pointer-events: none;
  font-size: min(1em, var(--rem));
  font-variant-numeric: tabular-nums;
}

h1, p, dl, dd { margin: 0 }

dt, .pass, .kind { color: var(--faded); font-size: calc(0.8 * var(--rem)); font-weight: 400; white-space: nowrap }

/* At High, the basket reaches the top of the window, so these stop 0.9 m short of its lip. */
.upwind {
  --meter: min(100vw / var(--least-width), 100dvh / var(--least-height));
  grid-area: upwind;
  display: flex;
  flex-wrap: wrap;
  gap: calc(0.6 * var(--rem));
  align-items: start;
  justify-content: space-between;
  width: calc(var(--lip-across) * 100vw - 0.9 * var(--meter) - var(--edge));
}

.upwind > :global(.gauge) { flex: 1 calc(15 * var(--rem)); max-width: calc(22 * var(--rem)) }

.daylight {
  display: grid;
  grid-template-columns: auto auto;
  column-gap: calc(1.4 * var(--rem));
  align-items: center;
}

h1 { font-size: calc(1.4 * var(--rem)); line-height: 1.3 }

.clock { grid-area: 1 / 2 / 3; display: flex; gap: calc(0.4 * var(--rem)); align-items: center; font-size: calc(1.5 * var(--rem)) }
.kind { grid-area: 2 / 2; color: var(--gold); text-align: end }
.kind + .clock { grid-row: 1; line-height: 1 }
.clock.late { color: var(--ember) }

.figures { grid-area: figures; justify-self: end; display: flex; gap: calc(1.2 * var(--rem)) }
.figures dd { min-width: calc(4.6 * var(--rem)); font-size: calc(1.4 * var(--rem)); line-height: 1.3 }

.advice { grid-area: advice; place-self: end center; font: calc(1.1 * var(--rem))/1.35 var(--font-heading); text-align: center }

.hud > :global(.choice) { grid-area: advice; align-self: end }

.controls { grid-area: controls; place-self: end start; display: flex; gap: calc(0.4 * var(--rem)); pointer-events: auto }
.control { width: 44px; height: 44px; padding: 0; border-radius: 50% }

.hud > :global(.heights) { grid-area: heights; place-self: end }

.ledger {
  grid-area: ledger;
  place-self: end;
  display: grid;
  grid-template-columns: repeat(4, calc(5.6 * var(--rem)));
  font-size: calc(0.8 * var(--rem));
  line-height: 1.35;
  white-space: nowrap;
}

.seeds { color: var(--gold) }

@media (max-width: 1150px) {
  .hud {
    --most-rem: min(100vw / 42.5, 100dvh / 28);
    grid-template:
      "upwind figures" min-content
      "upwind controls" 1fr
      "advice heights" min-content
      "advice ledger" auto / minmax(0, 1fr) auto;
  }

  .hud > :global(.choice) { justify-self: center; width: min(100%, calc(22 * var(--rem))) }
  .controls { place-self: start end }
}

/* In a narrow, upright window the panels span the top, and the camera leaves them room above the basket. */
@media (max-width: 700px) and (orientation: portrait) {
  .hud {
    --above-basket: calc(var(--ground-down) * 100dvh - var(--highest-reach) * 100vw / var(--least-width));
    --most-rem: min(100vw / 22.5, var(--above-basket) / var(--panels-depth));
    grid-template:
      "daylight figures" auto
      "gauge gauge" auto
      "advice advice" 1fr
      "controls controls" auto
      "ledger ledger" auto / 1fr auto;
    gap: calc(0.4 * var(--rem));
  }

  .upwind { display: contents }
  .upwind > :global(.gauge) { grid-area: gauge; max-width: none }
  .daylight { grid-area: daylight; column-gap: calc(0.5 * var(--rem)) }
  .controls { place-self: end start }
  .hud > :global(.heights) { grid-area: controls }
  .clock { justify-self: end; font-size: calc(1.15 * var(--rem)) }
  h1, .figures dd { font-size: calc(1.15 * var(--rem)) }
  .figures { gap: calc(0.6 * var(--rem)) }
  .figures dd { min-width: calc(3.6 * var(--rem)) }
  .advice { place-self: start center; font-size: var(--rem) }
  .hud > :global(.choice) { align-self: start }
  .ledger { justify-self: stretch; grid-template-columns: repeat(4, 1fr); font-size: calc(0.75 * var(--rem)) }
  dt, .pass, .kind { font-size: calc(0.75 * var(--rem)) }
}

/* This is a very low window. A small phone on its side has only 232 px left between the browser's bars. */
@media (max-height: 289px) {
  .hud, .upwind { gap: calc(0.4 * var(--rem)) }
  .hud :global(.panel) { padding-block: calc(0.35 * var(--rem)) }
  .upwind > :global(.gauge) { flex-basis: calc(19 * var(--rem)) }
}
