.figures {
  display: grid;
  grid-template-columns: repeat(3, auto);
  gap: 1px;
  overflow: hidden;
  border: 1px solid var(--border);
  border-radius: var(--radius);
  background: var(--border);
}

.figures.single { grid-template-columns: 1fr }
.figures > div { padding: 0.6rem 0.9rem; background: var(--background) }
dt { color: var(--muted-foreground); font-size: 0.8rem }
dd { margin: 0 }
.figure { font-size: 1.3rem; font-weight: 700 }
.in-frames, .midnight { font-size: 0.8rem }
.correction { grid-column: 1 / -1; display: flex; flex-wrap: wrap; gap: 0 1rem; align-items: baseline }

.segments :global(tr) { --row-background: var(--card) }
.segments :global(td) { padding-block: 0.4rem }
.offset small { display: block }

@media (max-width: 36rem) {
  .figures { grid-template-columns: 1fr }
}
