.choice { display: grid; gap: calc(0.7 * var(--rem)); padding: calc(0.9 * var(--rem)); pointer-events: auto; animation: rise 0.3s ease-out }

p { margin: 0; font: calc(1.05 * var(--rem))/1.35 var(--font-heading); text-align: center }

strong { color: var(--gold) }

.buttons { display: flex; flex-wrap: wrap; gap: calc(0.5 * var(--rem)) }

.answer { flex: 1; min-height: calc(2.8 * var(--rem)); padding-inline: calc(0.5 * var(--rem)) }

/* In a window that layout.stet calls narrow, this has to fit above the basket, or below the gauge. */
@media (max-width: 700px) {
  .choice { gap: calc(0.4 * var(--rem)); padding: calc(0.55 * var(--rem)) calc(0.7 * var(--rem)) }
  p { font-size: calc(0.95 * var(--rem)) }
}

@media (hover: none) {
  kbd { display: none }
}
