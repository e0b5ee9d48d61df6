.guide { width: min(34rem, 100vw - 2rem); background: var(--sheet); line-height: 1.45 }
h2 { font-size: 1.5rem; outline: none }
ul, ol { display: grid; gap: 0.35rem; padding-inline-start: 1.2rem }
li { margin: 0 }
footer { display: flex; justify-content: space-between; gap: 0.5rem }
