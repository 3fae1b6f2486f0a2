// The graph of drift. Only its lines are SVG, so that they can stretch while the words keep their
// size.
import ../desk
import ../rules/correction { Conversion }
import ../rules/evidence { Evidence }
import ../rules/plot { Curve, Plot, Point, converted_point, cue_after }
import ../rules/ranking { Trial }

pub view Graph(evidence: Evidence, trial: Trial) {
  var is_dragging = false

  live plot = Plot(evidence, desk.findings, trial)

  fn move_cue(event: PointerEvent) {
    seconds =
      (event.x / event.width * F64(@plot.time.high)).round().to_int_clamped(0, @plot.time.high)
    desk.type_cue(trial.explanation.file.counting.write(cue_after(seconds, evidence, trial)))
  }

  <figure class="graph">
    <figcaption>
      <b>"Drift since the early cue"</b>
      <span class="key chosen">"In use"</span>
      if @plot.curves.any(it => it.standing == :fitting) { <span class="key fitting">"Fits"</span> }
      if @plot.curves.any(it => it.standing == :ruled_out) {
        <span class="key ruled_out">"Ruled out"</span>
      }
    </figcaption>
    // A finger only counts once it's lifted, since until then it may be scrolling the page.
    <div
      class="plot"
      on.pointerdown={
        @is_dragging = event.button == 0 and not event.touch
        if @is_dragging { move_cue(event) }
      }
      on.pointermove={if @is_dragging and event.pressure > 0.0 { move_cue(event) }}
      on.pointerup={
        @is_dragging = false
        if event.touch { move_cue(event) }
      }
      on.pointercancel={@is_dragging = false}
    >
      <Grid plot={@plot}/>
      <svg viewBox="0 0 100 100" preserveAspectRatio="none" role="img" aria-label="Drift over time">
        for curve in @plot.curves.sorted_by(it => -Int(it.standing)) {
          <polyline class={curve.standing.name} points={path_of(curve, @plot)}/>
        }
      </svg>
      <Dot plot={@plot} at={Point { seconds: 0, drift: 0 }} class="early-cue">"Early cue"</Dot>
      <Dot plot={@plot} at={@plot.seen} class="late-cue">"Late cue"</Dot>
      if desk.conversion is some(moved) {
        <Playhead plot={@plot} moved={moved} evidence={evidence} trial={trial}/>
      }
      for tag in @plot.tags() {
        <span class="tag" style.top="{tag.y}%">
          "No. {tag.place}" if tag.others > 0 { <small>" and {tag.others} more"</small> }
        </span>
      }
    </div>
    <p class="muted">
      "Minutes after the early cue. Up is later. Click or tap anywhere to convert the cue there."
    </p>
  </figure>
}

fn path_of(curve: Curve, plot: Plot) -> Text {
  curve.points
    .map(it => "{plot.x(it.seconds).to_fixed(2)},{plot.y(it.drift).to_fixed(2)}")
    .join(" ")
}

view Grid(plot: Plot) {
  for drift in plot.drift.ticks() {
    <div class="level" class.zero={drift == 0} style.top="{plot.y(drift)}%">
      <span>
        {signed_seconds(drift, if plot.drift.step < 1000 { 1 } else { 0 })}
      </span>
    </div>
  }
  for seconds in plot.time.ticks() {
    <span class="minute" style.left="{plot.x(seconds)}%">"{seconds / 60}"</span>
  }
}

fn signed_seconds(milliseconds: Int, places: Int) -> Text {
  if milliseconds == 0 { return "0" }
  sign = if milliseconds < 0 { "−" } else { "+" }
  "{sign}{(F64(milliseconds.abs()) / 1000.0).to_fixed(places)} s"
}

view Dot(plot: Plot, at: Point, children: view(), ...div) {
  <div
    class="dot"
    class.on-right={plot.x(at.seconds) > 50.0}
    class.falling={at.drift < 0}
    style.left="{plot.x(at.seconds)}%"
    style.top="{plot.y(at.drift)}%"
    ...
  >
    <span>children()</span>
  </div>
}

// Marks the cue that's being converted.
view Playhead(plot: Plot, moved: Conversion, evidence: Evidence, trial: Trial) {
  live at = converted_point(moved, evidence, trial)
  live x = plot.x(@at.seconds)
  live scaling = trial.timeline.scaling

  if plot.time.has(@at.seconds) {
    <div class="playhead" style.left="{@x}%"></div>
    <p class="readout timecode" style.left="{@x}%" style.translate="{-@x}%">
      <span class="timecode of-file">{@scaling.from.write(moved.cue)}</span>
      " → "
      <span class="timecode of-picture">{@scaling.to.write(moved.label)}</span>
    </p>
  }
}
