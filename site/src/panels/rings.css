ol { display: grid; gap: 0.1rem; margin: 0; padding: 0; list-style: none; font-size: 0.78rem }

li {
  display: grid;
  grid-template-columns: 2.7rem 1fr 4.2rem;
  align-items: center;
  gap: 0.3rem;
  margin: 0;
  color: var(--muted-foreground);
}

li.current { color: var(--foreground); font-weight: 700 }

.bar {
  display: flex;
  min-width: 3px;
  height: 0.6rem;
  border-radius: 2px;
  overflow: hidden;
  background: #a5c673;
}

.built { background: var(--vermilion) }
.count { text-align: end; font-variant-numeric: tabular-nums; white-space: nowrap }
