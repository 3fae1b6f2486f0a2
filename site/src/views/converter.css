.readouts { display: grid; grid-template-columns: 1fr auto 1fr; gap: 0.75rem; align-items: end }

.readouts :global(.timecode) {
  height: 3.6rem;
  padding: 0;
  border-radius: var(--radius);
  background: #000;
  font-size: clamp(1.4rem, 2.6vw, 2.1rem);
  line-height: 3.6rem;
  text-align: center;
}

.readouts.backward { grid-template-columns: 1fr 1fr }
.in-segment { text-align: end }

.film-strip.of-picture { grid-column: 3 }

.jog { display: flex; gap: 0.25rem; align-items: center; height: 3.6rem }

.working, .answers { margin: 0; padding: 0; list-style: none }

.working li {
  display: grid;
  grid-template-columns: 16.5rem minmax(0, 1fr);
  gap: 0.25rem 1rem;
  margin: 0;
  padding-block: 0.6rem;
  border-top: 1px solid var(--border);
  counter-increment: step;
}

.working p { font-size: 0.85rem; line-height: 1.6 }
.step { color: var(--muted-foreground) }
.step::before { content: counter(step); margin-right: 0.7rem; color: var(--foreground); font-weight: 700 }

.answers { display: flex; flex-wrap: wrap; gap: 0.5rem }
.answers li { margin: 0; padding: 0.35rem 0.7rem; border-radius: var(--radius); background: #000 }

@media (max-width: 40rem) {
  .readouts { grid-template-columns: 1fr auto }
  .readouts > .film-strip, .readouts > .of-picture { grid-column: 1 / -1 }
  .readouts:not(.backward) > .of-picture { order: 1 }
  .readouts.backward { grid-template-columns: 1fr }
  .working li { grid-template-columns: minmax(0, 1fr) }
}
