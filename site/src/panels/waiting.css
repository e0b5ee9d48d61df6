.waiting {
  position: absolute;
  inset: 0;
  display: flex;
  align-items: center;
  gap: 0.5rem;
  font-size: 0.8rem;
  line-height: 1.2;
}

.waiting p { margin: 0 }
.waiting button { flex: none }

@media (width < 44rem) {
  .waiting { gap: 0.3rem; font-size: 0.7rem; line-height: 1.1 }
  .waiting button { padding-inline: 0.4rem; font-size: 0.75rem }
}
