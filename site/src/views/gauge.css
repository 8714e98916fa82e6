.gauge { display: grid; gap: 0.5rem }

p { display: flex; justify-content: space-between; align-items: baseline; margin: 0 }

.verdict { font: 600 1.2rem/1.2 var(--font-heading) }
.verdict.good { color: var(--gold) }
.verdict.wild { color: var(--ember) }

.speed, label { color: var(--faded); font-size: 0.8rem; font-weight: 400 }

.scale { position: relative; height: 0.7rem; margin-block: 0.1rem 0.2rem }

svg { display: block; width: 100%; height: 100%; border-radius: 1rem }

.bracket {
  position: absolute;
  inset-block: -4px;
  border: 2px solid var(--cream);
  border-radius: 5px;
}

.needle {
  position: absolute;
  inset-block: -7px;
  width: 7px;
  translate: -50%;
  border: 2px solid var(--night);
  border-radius: 4px;
  background: white;
}

.breezes { position: relative; height: 0.8rem; color: var(--faded); font-size: 0.75rem; line-height: 1.3 }

/* The breezes overlap a little, so Middle's mark is above the other two. */
.breeze { position: absolute; display: flex; justify-content: center; border-top: 2px solid }
.breeze.middle { top: -3px; padding-top: 3px }
.breeze.high { justify-content: end }
.breeze.high span { margin-right: 0.7em }
.breeze[aria-current=true] { color: var(--gold) }

label { display: flex; align-items: center; gap: 0.6rem }

meter { flex: 1; height: 0.35rem; --fill: var(--gold); background: var(--hairline) }
meter::-webkit-meter-bar { background: none }
meter.thick { --fill: var(--ember) }
meter::-webkit-meter-optimum-value { background: var(--fill); transition: none }
meter::-moz-meter-bar { background: var(--fill) }

@media (max-width: 700px) and (orientation: portrait) {
  .gauge { grid-template-columns: 10rem 1fr; column-gap: 1rem }
  .scale, .breezes { grid-column: 1 / -1 }
  label { grid-area: 1 / 2; align-self: end }
  meter { min-width: 0 }
}
