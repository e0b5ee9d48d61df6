ul { margin: 0; padding: 0; list-style: none }

/* Rows keep their height, so that no button moves under a press when another tab's news comes. */
li {
  display: grid;
  grid-template: "glide name deal" 1.5rem "glide need rate" 1.05rem / auto minmax(0, 1fr) auto;
  align-items: center;
  column-gap: 0.5rem;
  margin: 0;
  padding: 0.15rem 0;
  border-top: 1px solid var(--rule);
  outline: none;
  white-space: nowrap;
  font-variant-numeric: tabular-nums;
}

.icon {
  grid-area: glide;
  width: 2rem;
  height: 2rem;
  min-height: 0;
  border: 1px solid var(--rule);
  border-radius: 50%;
}

small { color: var(--muted-foreground); font-size: 0.75rem }
.sacks { grid-area: deal; text-align: end }
.rate { grid-area: rate; text-align: end }
.offer { grid-area: 1 / 3 / 3; min-width: 5.6rem; height: 2rem; min-height: 0; padding: 0 0.3rem; font-size: 0.75rem }
.offer:not(.too-dear) { border-color: var(--primary); color: var(--primary-text) }
.too-dear { color: var(--muted-foreground) }

@media (pointer: coarse) {
  li { padding: 0.3rem 0 }
  .icon { width: 2.5rem }
  .icon, .offer { height: 2.5rem }
}
