.segment { display: grid; gap: 0.5rem; padding-bottom: 1rem; border-bottom: 1px solid var(--border) }
.segment header { display: flex; justify-content: space-between; align-items: center }
.segment h2 { font-size: 1rem }
.add-segment { justify-self: start }

.side-fields { display: grid; grid-template-columns: 1fr 1fr; gap: 0.6rem; min-width: 0; margin-block: 0.25rem }

legend {
  margin-bottom: 0.4rem;
  color: var(--side);
  font: 700 0.8rem var(--mono);
  letter-spacing: 0.08em;
  text-transform: uppercase;
}

.complaint { grid-column: 1 / -1 }

/* The form stays in view only where all of it fits. */
@media (min-width: 62.01rem) and (min-height: 44rem) {
  .cue-form:not(.long) { position: sticky; top: 1rem }
}
