ul { display: grid; gap: 0.6rem; padding: 0; list-style: none; color: var(--faded); font-size: 0.95rem }
li { margin: 0 }

strong { color: var(--gold) }

.keys { padding-top: 0.7rem; border-top: 1px solid var(--hairline); font-size: 0.85rem }

/* The score and the buttons stay in view, and the help scrolls under them. */
footer {
  position: sticky;
  bottom: calc(-1 * var(--inset));
  margin-bottom: calc(-1 * var(--inset));
  padding-block: 0.6rem var(--inset);
  border-top: 1px solid var(--hairline);
  background: var(--night);
}

/* Weigh now can't be undone, so it stands clear of Carry on. */
.offer { display: flex; flex: 0 0 100%; gap: 0.8rem; align-items: center; justify-content: space-between; margin-bottom: 0.5rem }
.offer p { margin: 0 }
.offer button { flex: none }

/* There's no keyboard, or the window is low by the limits in layout.stet. */
@media (hover: none), (max-height: 500px) {
  .keys { display: none }
}
