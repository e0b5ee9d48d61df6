.scroll { border-top: 3px solid var(--vermilion); outline: none }
header { align-items: center }
q { font: italic 0.98rem/1.3 var(--font-heading) }

.seal {
  padding: 0.1rem 0.35rem;
  border: 1.5px solid var(--vermilion);
  border-radius: 0.25rem;
  color: var(--primary-text);
  font-size: 0.75rem;
  font-weight: 700;
  transition: rotate 0.3s, background 0.3s;
}

.seal.met { background: var(--vermilion); color: white; rotate: -8deg }
.progress { display: flex; align-items: center; gap: 0.6rem; white-space: nowrap }
progress { flex: 1; width: 0 }
