ul { margin: 0; padding: 0; list-style: none }

/* Rows keep their height, so that no button moves under a press when another tab's news comes. */
li {
  display: grid;
  grid-template: "glide name deal" 1.5rem "glide need rate" 1.05rem / auto minmax(0, 1fr) auto;
  align-items: center;
  column-gap: 0.5rem;
  margin: 0;
  padding: 0.15rem 0;
  border-top: 1px solid var(--rule);
  outline: none;
  white-space: nowrap;
  font-variant-numeric: tabular-nums;
}

.icon {
  grid-area: glide;
  width: 2rem;
  height: 2rem;
  min-height: 0;
  border: 1px solid var(--rule);
  border-radius: 50%;
}

small { color: var(--muted-foreground); font-size: 0.75rem }
strong { grid-area: name; display: flex; align-items: center; gap: 0.4rem }
.need { grid-area: need }
li:not(:has(.rate, .offer)) .need { grid-column-end: rate }
.sacks { grid-area: deal; text-align: end }
.rate { grid-area: rate; text-align: end }
.offer { grid-area: 1 / 3 / 3; min-width: 5.6rem; height: 2rem; min-height: 0; padding: 0 0.3rem; font-size: 0.75rem }
.offer:not(.too-dear) { border-color: var(--primary); color: var(--primary-text) }
.too-dear { color: var(--muted-foreground) }

.lantern {
  width: 0.75rem;
  height: 0.95rem;
  border-block: 2px solid #6b4a32;
  border-radius: 40%;
  background: var(--rule);
}

.lantern.lit { background: radial-gradient(#ffe9a0, #f0662f); box-shadow: 0 0 7px 2px #ffb63d }

.festival {
  padding: 0 0.45rem;
  border-radius: 1rem;
  background: #b8402a;
  color: white;
  font-size: 0.75rem;
  font-weight: 700;
  white-space: nowrap;
}

@media (pointer: coarse) {
  li { padding: 0.3rem 0 }
  .icon { width: 2.5rem }
  .icon, .offer { height: 2.5rem }
}
