.choice { display: grid; gap: 0.7rem; padding: 0.9rem; pointer-events: auto; animation: rise 0.3s ease-out }

p { margin: 0; font: 1.05rem/1.35 var(--font-heading); text-align: center }

strong { color: var(--gold) }

.buttons { display: flex; flex-wrap: wrap; gap: 0.5rem }

button { flex: 1; min-height: 2.8rem; padding-inline: 0.5rem }

/* On a small screen, this has to fit above the basket, or below the gauge. */
@media (max-width: 700px) {
  .choice { gap: 0.4rem; padding: 0.55rem 0.7rem }
  p { font-size: 0.95rem }
}

@media (hover: none) {
  kbd { display: none }
}
