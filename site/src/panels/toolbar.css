.tools {
  grid-area: tools;
  display: flex;
  flex-direction: column;
  gap: 0.6rem;
  min-height: 0;
  overflow-y: auto;
}

.tool-list { display: grid; gap: 0.2rem; padding: 3px }

.tool {
  display: flex;
  justify-content: start;
  gap: 0.6rem;
  height: auto;
  padding: 0.25rem 0.5rem 0.25rem 0.25rem;
  border: 1px solid transparent;
  background: none;
  box-shadow: none;
}

.tool:hover { background: var(--sheet) }

.tool[aria-pressed="true"] {
  background: var(--sheet);
  border-color: var(--primary);
  box-shadow: 0 0 0 1px var(--primary);
}

.swatch {
  display: grid;
  place-items: center;
  width: 2rem;
  height: 2rem;
  font-size: 1rem;
  border-radius: 0.45rem;
  background: var(--swatch, #dcd3bb);
  color: var(--on-swatch, #33291f);
}

.tool-paddy { --swatch: #8fcfc4 }
.tool-canal { --swatch: #62b6d3 }
.tool-lane { --swatch: #e6cb86 }
.tool-hamlet { --swatch: #d3a14a }
.tool-granary { --swatch: #c8452f; --on-swatch: white }
.tool-measure { --swatch: #2c4a8a; --on-swatch: white }
.tool-hedge { --swatch: #4d8046; --on-swatch: white }

.name { flex: 1; text-align: start }
.cost { font-variant-numeric: tabular-nums; font-size: 0.85rem }

.cost::before {
  content: "";
  display: inline-block;
  width: 8px;
  height: 8px;
  margin-right: 0.3em;
  border: 1px solid #8a5f23;
  border-radius: 50%;
  background: #ffd84d;
}

.cost.too-dear { color: var(--primary-text); text-decoration: line-through }
kbd { opacity: 0.65 }
.hint { font-size: 0.85rem; line-height: 1.4; padding: 0 0.4rem }

@media (width < 66rem), (height < 32rem) {
  .tools { gap: 0.2rem; overflow: visible }
  .tool-list { grid-template-columns: repeat(9, minmax(0, 1fr)); gap: 0; padding: 0 }
  .tool { flex-direction: column; gap: 0.1rem; padding: 0.2rem 0; font-size: 0.62rem }
  .name { flex: none }
  .cost { font-size: 0.7rem }
  .hint { min-height: 2.8em; font-size: 0.8rem; padding: 0 }
  kbd { display: none }
}
