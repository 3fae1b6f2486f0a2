.verdict { display: grid; gap: 0.4rem }
.headline { font-size: clamp(1.3rem, 2.4vw, 1.7rem); line-height: 1.2 }
.story { max-width: 48rem; color: var(--muted-foreground); font-size: 0.95rem }

.figures {
  display: grid;
  grid-template-columns: repeat(3, auto);
  gap: 1px;
  overflow: hidden;
  border: 1px solid var(--border);
  border-radius: var(--radius);
  background: var(--border);
}

.figures > div { padding: 0.6rem 0.9rem; background: var(--background) }
dt { color: var(--muted-foreground); font-size: 0.8rem }
dd { margin: 0 }
.figure { font-size: 1.3rem; font-weight: 700 }
.in-frames, .midnight { font-size: 0.8rem }
.correction { grid-column: 1 / -1; display: flex; flex-wrap: wrap; gap: 0 1rem; align-items: baseline }

@media (max-width: 36rem) {
  .figures { grid-template-columns: 1fr }
}
