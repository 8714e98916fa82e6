/* Otherwise, the browser could take two fingers for a pinch, and cancel the one that's pouring. */
.heights { display: flex; flex-direction: column; gap: 0.4rem; pointer-events: auto; touch-action: none }

button { min-width: 72px; height: 48px; padding-inline: 0.7rem; border-radius: 24px; touch-action: none }

@media (max-width: 700px) and (orientation: portrait) {
  .heights { flex-direction: row }
}
