.graph { margin: 0; font-size: 0.8rem }
.graph > p { text-align: center }

figcaption { display: flex; flex-wrap: wrap; gap: 0.25rem 1rem; align-items: center }
figcaption b { margin-right: auto; color: var(--foreground); font-size: 0.95rem }

.chosen { --line: var(--file); --weight: 2.5px }
.fitting { --line: var(--good); --weight: 1.25px }
.ruled_out { --line: #7b828c; --weight: 1.25px; stroke-dasharray: 4 5 }

.key { display: flex; gap: 0.4rem; align-items: center; color: var(--muted-foreground) }
.key::before { content: ""; width: 1.3rem; border-top: var(--weight) solid var(--line) }
.key.ruled_out::before { border-top-style: dashed }
.key.cue::before { width: 11px; height: 11px; border: 2px solid #fff; border-radius: 50%; background: #fff }
.key.hollow::before { background: #000 }

.plot {
  position: relative;
  height: 17rem;
  margin: 2.4rem 4.25rem 1.7rem 3.4rem;
  background: #000;
  color: var(--muted-foreground);
  cursor: crosshair;
  user-select: none;
}

.plot > * { position: absolute; white-space: nowrap; pointer-events: none }

svg { inset: 0; width: 100%; height: 100% }

polyline {
  fill: none;
  stroke: var(--line);
  stroke-width: var(--weight);
  stroke-linejoin: round;
  vector-effect: non-scaling-stroke;
}

.level { inset-inline: 0; border-top: 1px solid #ffffff17 }
.level.zero { border-color: #ffffff30 }
.level span { position: absolute; right: calc(100% + 0.6rem); translate: 0 -50% }
.minute { top: calc(100% + 0.25rem); translate: -50% }
.tag { left: calc(100% + 0.6rem); line-height: 1.2; translate: 0 -50% }
.tag small { display: block; font-size: 0.7rem }

.dot { z-index: 1; width: 14px; height: 14px; border: 2px solid #000; border-radius: 50%; background: #fff; translate: -50% -50% }
/* The words hide whatever line runs behind them. */
.dot span { position: absolute; left: 0.7rem; padding-inline: 0.25rem; background: #000; color: #fff; line-height: 1.2 }
.early-cue span { top: 0.7rem }
.late-cue span { bottom: 0.7rem }
.on-right span { left: auto; right: 0.7rem }
.on-right.falling span { top: 0.7rem; bottom: auto }

.numbered.early-cue { z-index: 2; width: 20px; height: 20px; color: #000; font: 700 0.65rem / 16px var(--font-sans); text-align: center }
.numbered.late-cue { width: 11px; height: 11px; border-color: #fff; background: #000 }

.playhead { inset-block: -0.4rem 0; border-left: 1px solid var(--picture) }
.readout { bottom: calc(100% + 0.3rem); padding: 0.1rem 0.5rem; border: 1px solid var(--border); border-radius: 4px; background: #000 }

@media (max-width: 36rem) {
  .plot { height: 13rem; margin-right: 0.5rem }
  .tag { display: none }
}
