.gauge { display: grid; gap: calc(0.5 * var(--rem)) }

p { display: flex; justify-content: space-between; align-items: baseline; margin: 0 }

.verdict { font: 600 calc(1.2 * var(--rem))/1.2 var(--font-heading) }
.verdict.good { color: var(--gold) }
.verdict.wild { color: var(--ember) }

.speed, label { color: var(--faded); font-size: calc(0.8 * var(--rem)); font-weight: 400 }

.scale { position: relative; height: calc(0.7 * var(--rem)); margin-block: calc(0.1 * var(--rem)) calc(0.2 * var(--rem)) }

svg { display: block; width: 100%; height: 100%; border-radius: var(--rem) }

.bracket {
  position: absolute;
  inset-block: -4px;
  border: 2px solid var(--cream);
  border-radius: 5px;
}

.needle {
  position: absolute;
  inset-block: -7px;
  width: 7px;
  translate: -50%;
  border: 2px solid var(--night);
  border-radius: 4px;
  background: white;
}

.breezes { position: relative; height: calc(0.8 * var(--rem)); color: var(--faded); font-size: calc(0.75 * var(--rem)); line-height: 1.3 }

/* The breezes overlap a little, so Middle's mark is above the other two. */
.breeze { position: absolute; display: flex; justify-content: center; border-top: 2px solid }
.breeze.middle { top: -3px; padding-top: 3px }
.breeze.high { justify-content: end }
.breeze.high span { margin-right: 0.7em }
.breeze[aria-current=true] { color: var(--gold) }

label { display: flex; align-items: center; gap: calc(0.6 * var(--rem)) }

meter { flex: 1; height: calc(0.35 * var(--rem)); --fill: var(--gold); background: var(--hairline) }
meter::-webkit-meter-bar { background: none }
meter.thick { --fill: var(--ember) }
meter::-webkit-meter-optimum-value { background: var(--fill); transition: none }
meter::-moz-meter-bar { background: var(--fill) }

/* The window is narrow and upright, or very low, by the limits in layout.stet. */
@media (max-width: 700px) and (orientation: portrait), (max-height: 289px) {
  .gauge { grid-template-columns: calc(10 * var(--rem)) 1fr; column-gap: var(--rem) }
  .scale, .breezes { grid-column: 1 / -1 }
  label { grid-area: 1 / 2; align-self: end }
  meter { min-width: 0 }
}
