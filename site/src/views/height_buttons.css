.heights { display: flex; flex-direction: column; gap: 0.4rem; pointer-events: auto }

button { min-width: 72px; height: 48px; padding-inline: 0.7rem; border-radius: 24px }

@media (max-width: 700px) and (orientation: portrait) {
  .heights { flex-direction: row }
}
