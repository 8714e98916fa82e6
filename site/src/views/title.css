.title {
  position: absolute;
  inset: 0;
  display: flex;
  flex-direction: column;
  gap: 0.6rem;
  padding: var(--edge);
  overflow-y: auto;
}

hgroup { max-width: max(24rem, 36vw); padding: 2vh 0 0 2vw; color: var(--night) }

h1 { margin: 0; font: 500 clamp(2.4rem, min(5.6vw, 10vh), 6rem)/1 var(--font-heading) }

p { margin: 0.7em 0 0; color: inherit; font: clamp(1rem, 1.55vw, 1.6rem)/1.35 var(--font-heading) }

/* This lines up with the first card. */
.kinds { flex: none; align-self: start; margin: auto 0 0 max(0px, 50% - 41.2rem); background: rgb(31 26 46 / 0.93) }
.kinds button { border: 0; background: none }
.kinds button[aria-pressed=true], .kinds button[aria-pressed=true]:hover:enabled { background: var(--gold); color: var(--night) }

section { display: grid; grid-template-columns: repeat(5, minmax(0, 16rem)); gap: 0.6rem; justify-content: center }

button.crop {
  display: flex;
  flex-wrap: wrap;
  gap: 0.15rem 0.5rem;
  align-content: start;
  align-items: center;
  justify-content: space-between;
  height: auto;
  padding: 0.75rem 0.9rem;
  border-radius: 0.9rem;
  background: rgb(31 26 46 / 0.93);
  text-align: start;
  white-space: normal;
  transition: translate 0.15s;
}

button.crop:hover { translate: 0 -0.2rem }
button.crop:focus { outline: 2px solid var(--gold); outline-offset: 0 }

strong { display: flex; gap: 0.35rem; align-items: center; font: 600 1.4rem/1.25 var(--font-heading) }
strong :global(svg) { color: var(--gold); fill: currentColor }

.best, .sheen { display: flex; gap: 0.4rem; align-items: center }
.score { color: var(--gold) }

.blurb, .sheen { width: 100%; font-size: 0.85rem; font-weight: 400 }
.sheen { color: var(--faded) }
.sheen svg { flex: none; width: 0.7rem; height: 0.7rem }

/* The window is narrow and upright, by the limits in layout.stet. */
@media (max-width: 700px) and (orientation: portrait) {
  .title { background: linear-gradient(rgb(31 26 46 / 0.6), transparent 40%) }
  hgroup { color: var(--cream) }
  .kinds { margin: 0 0 auto 2vw }
  section { grid-template-columns: 1fr 1fr; gap: 0.4rem }
  button.crop { padding: 0.5rem 0.7rem }
  button.crop:first-child { grid-column: span 2 }
  button.crop:not(:first-child) .blurb, .sheen { display: none }
  strong { font-size: 1.1rem }
}

/* The window is low. */
@media (max-height: 500px) {
  .blurb { display: none }
}
