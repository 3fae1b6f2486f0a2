.choice { display: flex; align-items: start; gap: 0.7rem; padding-block: 0.35rem; cursor: pointer }
.choice input { flex: none; margin-top: 0.15rem }
.choice small { display: block; color: var(--muted-foreground) }
.place { margin-right: 0.4rem }
.name { font-weight: 400 }

.ranking :global(tr) { --row-background: var(--card) }
.ranking :global(tr:has(:checked)) { --row-background: color-mix(in srgb, var(--file) 9%, var(--card)) }
.ranking > button { justify-self: start }
.untried { font-size: 0.8rem }

/* On a phone the rows become cards, and the chosen one's color needs room round its text. */
@media (max-width: 36rem) {
  .ranking :global(tbody tr) { padding-inline: 0.6rem }
}
