.heights { display: flex; flex-direction: column; gap: calc(0.4 * var(--rem)); pointer-events: auto }

button { min-width: 72px; height: 48px; padding-inline: calc(0.7 * var(--rem)); border-radius: 24px }

/* The window is narrow and upright, or very low, by the limits in layout.stet. */
@media (max-width: 700px) and (orientation: portrait), (max-height: 289px) {
  .heights { flex-direction: row }
}
