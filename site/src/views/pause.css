ul { display: grid; gap: 0.6rem; padding: 0; list-style: none; color: var(--faded); font-size: 0.95rem }
li { margin: 0 }

strong { color: var(--gold) }

.keys { padding-top: 0.7rem; border-top: 1px solid var(--hairline); font-size: 0.85rem }

.offer { display: flex; flex: 0 0 100%; gap: 0.8rem; align-items: center; justify-content: space-between }
.offer p { margin: 0 }
.offer button { flex: none }

@media (hover: none), (max-height: 500px) {
  .keys { display: none }
}
