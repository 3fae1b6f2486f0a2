.verdict { display: grid; gap: 0.4rem }
.headline { font-size: clamp(1.3rem, 2.4vw, 1.7rem); line-height: 1.2 }
.story { max-width: 48rem; color: var(--muted-foreground); font-size: 0.95rem }
.verdict > :global(button) { justify-self: start }
