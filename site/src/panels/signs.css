.signs { position: absolute; width: var(--disk-width); aspect-ratio: 1; pointer-events: none }

/* A line up through the middle of the disk, which is turned to carry its top end round the rim. */
.spoke { position: absolute; inset: 0 50% }

.pointer::before {
  content: "";
  position: absolute;
  inset: -2px -5px auto;
  height: 8px;
  background: #7a2f5f;
  clip-path: polygon(0 0, 100% 0, 50% 100%);
}

.sign {
  position: absolute;
  top: -15px;
  left: -27.5px;
  display: block;
  width: 55px;
  height: 15px;
  min-height: 0;
  padding: 0;
  border-radius: 5px;
  background: #7a2f5f;
  color: white;
  font: 600 10.5px/15px var(--font-sans);
  text-align: center;
  white-space: nowrap;
  pointer-events: auto;
  user-select: none;
  cursor: pointer;
}

.below { rotate: 180deg }
.lit { background: #ffd05c; color: #4a2410; box-shadow: 0 0 8px #ffb63d }
