@import "stet/look";

@palette { color: #b8402a; gray: warm }

:root {
  --font-heading: "Iowan Old Style", "Palatino Linotype", Palatino, Georgia, serif;
  --paper: light-dark(#f4ecd8, #1d2320);
  --sheet: light-dark(#fffaec, #2a322d);
  --rule: light-dark(#e0d3b2, #3b453f);
  --gold: #c9a24a;
  --vermilion: #c8452f;
}

body { background: var(--paper) }

.game {
  display: grid;
  grid-template: "header stage side" auto "tools stage side" 1fr / 14.5rem minmax(0, 1fr) 17.5rem;
  gap: 0.9rem 1rem;
  height: 100dvh;
  padding: 1rem;
}

.game > header { grid-area: header }
.title { position: relative; flex: 1 }
.title:has(.waiting) h1 { visibility: hidden }
h1, h2 { font-family: var(--font-heading) }
h1 { font-size: 1.6rem; line-height: 1.05 }

.store { display: flex; gap: 1.5rem; margin: 0.8rem 0 0 }
.store div { display: flex; flex-direction: column-reverse }

.store dd {
  margin: 0;
  font: 700 1.9rem/1.1 var(--font-heading);
  font-variant-numeric: lining-nums tabular-nums;
}

.store dt { font-size: 0.8rem; font-weight: normal; color: var(--muted-foreground) }
#rice { color: var(--primary-text) }

.stage {
  --disk-width: round(down, 100cqmin - 16px, 2px);
  grid-area: stage;
  position: relative;
  display: grid;
  place-items: center;
  container-type: size;
}

.disk {
  position: relative;
  width: var(--disk-width);
  aspect-ratio: 1;
  border-radius: 50%;
  touch-action: none;
  user-select: none;
  cursor: grab;
  outline-offset: 8px;
  scroll-margin: 1rem;
  box-shadow: 0 0 0 2px var(--gold), 0 0 0 7px #3a2a22, 0 8px 28px 6px rgb(40 25 10 / 0.3);
}

.disk.aiming { cursor: crosshair }
.disk canvas { position: absolute; inset: 0; width: 100%; height: 100%; border-radius: 50% }

/* Only the buttons take a tap, since a sign may stand in the box that's round them. */
.corner { position: absolute; display: flex; gap: 0.35rem; pointer-events: none }
.corner.top { top: 0 }
.corner.bottom { bottom: 0 }
.corner.left { left: 0 }
.corner.right { right: 0 }
.corner button { width: 2.25rem; height: 2.25rem; border-radius: 50%; pointer-events: auto }
.corner button:not(.primary) { border: 1px solid var(--rule); background: var(--sheet) }

/* Here two buttons in a row would reach the signs, so each pair follows the rim. */
@container (width < 27rem) and (height < 27rem) {
  .corner.bottom { align-items: end; gap: 0; margin: -0.25rem }
  .corner button { min-height: 0 }
  .corner button + button { margin-left: -0.55rem }
  .corner.bottom.left > :first-child, .corner.bottom.right > :last-child { margin-bottom: 1.7rem }
}

.game > aside {
  grid-area: side;
  display: flex;
  flex-direction: column;
  gap: 0.55rem;
  overflow-y: auto;
}

.sheet {
  display: grid;
  flex: none;
  gap: 0.4rem;
  padding: 0.75rem 0.9rem;
  border: 1px solid var(--rule);
  border-radius: 0.6rem;
  background: var(--sheet);
  font-size: 0.85rem;
  line-height: 1.4;
}

.sheet h2 { font-size: 1.2rem; line-height: 1.2 }

.sheet > header {
  display: flex;
  align-items: baseline;
  justify-content: space-between;
  gap: 0.5rem;
}

/* The words change as the mouse moves, and what's below them shouldn't jump. */
.inspector { min-height: 7.7rem; align-content: start }

/* A tablet, or a small window, has the tools under the disk. */
@media (width < 66rem) {
  .game {
    grid-template: "header side" auto "stage side" 1fr "tools side" auto / minmax(0, 1fr) 16rem;
  }

  .game > header { display: flex; align-items: center; justify-content: space-between; gap: 1rem }
  h1 { max-width: 10em; font-size: 1.25rem }
  .store { margin: 0; gap: 1rem; text-align: end; white-space: nowrap }
  .store dd { font-size: 1.4rem }
  .store dt { font-size: 0.7rem }
}

/* A phone, or anything that's held upright, has one column. */
@media (width < 44rem), (width < 66rem) and (orientation: portrait) {
  .game {
    grid-template: "header" "stage" "tools" "side" / minmax(0, 1fr);
    gap: 0.6rem;
    height: auto;
    padding: 0.6rem;
  }

  .stage { height: min(100vw, 70dvh) }
  .game > aside { display: grid; grid-template-columns: repeat(auto-fit, minmax(17rem, 1fr)) }
}

/* A phone on its side has no height to spare, so the disk gets a column to itself. */
@media (height < 32rem) and (orientation: landscape) {
  .game {
    grid-template: "stage header" auto "stage tools" auto "stage side" 1fr / 100dvh minmax(0, 1fr);
    height: auto;
    padding: 0.5rem;
  }

  .stage { position: sticky; top: 0.5rem; height: calc(100dvh - 1rem) }
}
