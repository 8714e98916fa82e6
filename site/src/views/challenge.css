.challenge { display: flex; flex-wrap: wrap; gap: 0 0.6rem; align-items: center; color: var(--faded); font-size: 0.85rem }

.challenge button, .challenge button:not(.primary):hover:enabled {
  min-height: 0;
  padding: 0;
  border: 0;
  background: none;
  box-shadow: none;
  color: var(--gold);
}

/* Nothing else on the page can be selected, since a long press is for pouring. */
.address {
  display: block;
  color: var(--cream);
  overflow-wrap: anywhere;
  -webkit-user-select: text;
  user-select: text;
  -webkit-touch-callout: default;
}
