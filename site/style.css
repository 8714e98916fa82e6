@import "stet/look";

@palette { color: #f0c446; gray: warm }

:root {
  --night: #1f1a2e;
  --cream: #fff4de;
  --faded: #d6c9c4;
  --gold: #ffcb66;
  --ember: #ff9c80;
  --hairline: rgb(255 244 222 / 0.16);
  --rem: 1rem;
  --radius: 0.7rem;
  --font-heading: "Iowan Old Style", "Palatino Linotype", Palatino, Georgia, serif;
  background: var(--night);
}

/* The field has a --rem of its own, in hud.css. */
:root, .hud { --edge: clamp(0.5 * var(--rem), 1.6vmin, 1.2 * var(--rem)) }

/* The window is very narrow, or narrow and short. src/layout.stet has these limits, and this size. */
@media (max-width: 359px), (max-width: 700px) and (max-height: 659px) {
  :root { font-size: 14px; --font-size: 1rem }
}

/* The window is low, or narrow and on its side, and has little height to spare. */
@media (max-height: 500px), (max-width: 700px) and (orientation: landscape) {
  :root { font-size: 12px; --font-size: 1rem }
}

main {
  position: fixed;
  inset: 0;
  overflow: hidden;
  color: var(--cream);
  outline: none;
  -webkit-user-select: none;
  user-select: none;
  -webkit-touch-callout: none;
  -webkit-tap-highlight-color: transparent;
}

/* Otherwise, the browser could take two fingers for a pinch, and cancel the one that's pouring. */
main.steady { touch-action: none }

/* Otherwise, the browser would take a drag past the edge of a zoomed view for Back or Reload. */
:root:has(main.zoomed) { overscroll-behavior: contain }

canvas { position: absolute; inset: 0; width: 100%; height: 100%; cursor: pointer }

.panel {
  padding: calc(0.55 * var(--rem)) calc(0.9 * var(--rem));
  border-radius: calc(0.9 * var(--rem));
  background: rgb(31 26 46 / 0.8);
}

dialog {
  --inset: clamp(0.8rem, 3.5vw, 1.5rem);
  display: flex;
  flex-direction: column;
  width: min(32rem, 100vw - 1rem);
  max-width: none;
  max-height: calc(100dvh - 1rem);
  gap: 0.9rem;
  padding: var(--inset);
  border: 1px solid var(--hairline);
  background: var(--night);
  color: var(--cream);
}

/* Stet's look has a dialog keep every drag and scroll to itself, which would hold a zoomed view still. */
main.zoomed dialog { overscroll-behavior: auto }

dialog::backdrop { background: none; backdrop-filter: none }
dialog > * { flex: none; margin: 0 }
dialog h2 { font: 600 clamp(1.25rem, 4.5vw, 1.5rem)/1.25 var(--font-heading) }
dialog footer { display: flex; flex-wrap: wrap; gap: 0.5rem; justify-content: end }

button { min-height: calc(2.6 * var(--rem)) }
button:not(.primary) { border: 1px solid var(--hairline); background: #39324d; color: var(--cream) }
button:not(.primary):hover:enabled { background: #4a4263 }
button kbd { border: 1px solid; color: inherit; background: none; opacity: 0.7 }

@keyframes rise {
  from { opacity: 0; translate: 0 0.6rem }
}
