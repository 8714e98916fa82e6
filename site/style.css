@import "stet/look";

@palette { color: #f0c446; gray: warm }

:root {
  --night: #1f1a2e;
  --cream: #fff4de;
  --faded: #d6c9c4;
  --gold: #ffcb66;
  --ember: #ff9c80;
  --edge: clamp(0.5rem, 1.6vmin, 1.2rem);
  --radius: 0.7rem;
  --font-heading: "Iowan Old Style", "Palatino Linotype", Palatino, Georgia, serif;
  background: var(--night);
}

/* A phone on its side has little height to spare. */
@media (max-height: 500px) {
  :root { font-size: 12px; --font-size: 1rem }
}

main {
  position: fixed;
  inset: 0;
  overflow: hidden;
  color: var(--cream);
  outline: none;
  -webkit-user-select: none;
  user-select: none;
  -webkit-touch-callout: none;
  -webkit-tap-highlight-color: transparent;
}

canvas { position: absolute; inset: 0; width: 100%; height: 100%; touch-action: none; cursor: pointer }

.panel { padding: 0.55rem 0.9rem; border-radius: 0.9rem; background: rgb(31 26 46 / 0.8) }
