header { display: flex; gap: 1.2rem; align-items: center; justify-content: start; flex-wrap: nowrap }

h2, p, dl, dd { margin: 0 }

h2 { outline: none }

.rank { display: flex; flex-wrap: wrap; gap: 0 0.7rem; align-items: center; font-size: 1.3rem }
.record { color: var(--gold); font-size: 0.85rem }

.score { color: var(--gold); font: 4.6rem/1 var(--font-heading); font-variant-numeric: lining-nums }

.kind, .rival, .unpoured, dt, dd { color: var(--faded); font-size: 0.85rem }

.scales { display: grid; grid-template-columns: 1fr 1fr; gap: 0.6rem }
.scales > div { padding: 0.7rem 0.8rem; border-radius: var(--radius); background: rgb(255 244 222 / 0.06) }

.figure { color: var(--cream); font-size: 1.8rem; line-height: 1.25 }

.cost { color: var(--ember) }

.passes { flex: none; margin: 0 }
.passes :global(th), .passes :global(td) { height: auto; padding: 0.3rem 0.4rem; border-color: var(--hairline); background: none }

/* There's room beside the dialog to admire the heap. */
@media (min-width: 1100px) {
  .outcome { margin-inline-start: max(1rem, 23vw - 16rem) }
}

@media (max-width: 480px) {
  .score { font-size: 3.6rem }
  .scales > div { padding: 0.6rem }
  .scales dd:not(.figure) { font-size: 0.75rem }
  .passes :global(th), .passes :global(td) { padding-inline: 0.1rem }
}
