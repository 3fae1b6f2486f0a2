@import "stet/look";

@palette { color: #ffd54a; gray: cool }

/* The page is always dark, like the edit suite where it's used. Yellow always stands for the
   caption file, and cyan for the picture. */
:root {
  --radius: 8px;
  --file: #ffd54a;
  --picture: #5fd8f0;
  --good: #6fe0a0;
  --bad: #ff8f8f;
  --mono: ui-monospace, "SF Mono", "Cascadia Mono", Menlo, Consolas, "DejaVu Sans Mono", monospace;
  --color-bars: linear-gradient(
    90deg, #c9ccd2 14.3%, #e0c341 0 28.6%, #49c3d6 0 42.9%, #4cbf6b 0 57.1%,
    #c459c0 0 71.4%, #d9504a 0 85.7%, #3f5bd6 0
  );
}

body { background: var(--color-bars) top / 100% 6px no-repeat var(--background) }

.page {
  max-width: 80rem;
  margin-inline: auto;
  padding: 2.25rem clamp(0.75rem, 3vw, 2rem) 4rem;
  background: none;
}

main { display: grid; grid-template-columns: 21.5rem minmax(0, 1fr); gap: 1.25rem; align-items: start }

.results { display: grid; grid-template-columns: minmax(0, 1fr); gap: 1.25rem }

.panel {
  display: grid;
  grid-template-columns: minmax(0, 1fr);
  gap: 1rem;
  padding: clamp(0.9rem, 2vw, 1.35rem);
  border: 1px solid var(--border);
  border-radius: 12px;
  background: var(--card);
}

.panel :is(h2, h3, p) { margin-block: 0 }
.panel hgroup { display: grid; gap: 0.25rem }

.of-file { --side: var(--file) }
.of-picture { --side: var(--picture) }

.timecode { color: var(--side, inherit); font-family: var(--mono) }
input.timecode { width: 100%; min-width: 0; background: #000; font-size: 1rem }

.complaint { color: var(--bad); font-size: 0.85rem }

/* The title is set as a closed caption, whose last word slips out of place. */
.masthead { display: flex; flex-wrap: wrap; gap: 1rem 3.5rem; align-items: center; margin-bottom: 1.5rem }
.masthead h1 { font: 700 clamp(1.15rem, 5.4vw, 2.1rem) / 1.3 var(--mono); letter-spacing: 0; text-transform: uppercase }
.masthead span { display: inline-block; padding: 0.1em 0.35em; background: #fff; color: #000 }
.masthead .drifting { background: var(--file); translate: 0.35em 0.2em; rotate: 4deg }
.masthead p { flex: 1 1 20rem; max-width: 31rem; color: var(--muted-foreground); font-size: 1rem }

@media (prefers-reduced-motion: no-preference) {
  .masthead .drifting { animation: drift 3.6s ease-in-out }
}

@keyframes drift {
  from { translate: -0.65em 0; rotate: 0deg }
}

.stand-by {
  display: grid;
  place-content: center;
  justify-items: center;
  min-height: 24rem;
  padding: 1rem;
  border-radius: 12px;
  background: linear-gradient(#000b, #000b), var(--color-bars);
  text-align: center;
}

/* What's still awaited stays in view beside a long form. */
.results:has(.stand-by) { position: sticky; top: 1rem }

.stand-by > * { padding: 0.4rem 0.8rem; background: #000; font-family: var(--mono) }
.stand-by h2 { font-size: 1.5rem; text-transform: uppercase }

@media (max-width: 62rem) {
  main { grid-template-columns: minmax(0, 1fr) }
}
