/* The text that shows is the textarea's own, so an edit can't land anywhere else. The lines under it
   only give the numbers and the marks. A very long one spells out its invisible characters. */
.captions :global(textarea), .captions :global(textarea)::selection { color: var(--foreground) }
.captions :global(.code-line > span) { color: transparent }

/* A badge holds its invisible character, and may take no more room than that does in the textarea. */
.captions :global(.color-invisible) { margin: 0; padding: 0; border: 0; outline: 1px solid var(--bad); font: inherit }
