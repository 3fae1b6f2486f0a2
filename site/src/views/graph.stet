// The graph of drift. Only its lines are SVG, so that they can stretch while the words keep their
// size.
import ../desk
import ../rules/evidence { Evidence }
import ../rules/plot { Curve, Plot, Point, cue_after, seconds_to }
import ../rules/timeline { Placement }
import ../rules/trial { Trial }

pub view Graph(evidence: Evidence, trial: Trial) {
  var is_dragging = false

  live plot = Plot(evidence, desk.findings, trial)
  live origin = if evidence.has_several() { "the first early cue" } else { "the early cue" }

  fn move_cue(event: PointerEvent) {
    seconds =
      (event.x / event.width * F64(@plot.time.high)).round().to_int_clamped(0, @plot.time.high)
    desk.put_cue(trial.explanation.file.counting.write(cue_after(seconds, evidence, trial)))
  }

  <figure class="graph">
    <figcaption>
      <b>"Drift since {@origin}"</b>
      <span class="key chosen">"In use"</span>
      if @plot.curves.any(it => it.standing == :fitting) { <span class="key fitting">"Fits"</span> }
      if @plot.curves.any(it => it.standing == :ruled_out) {
        <span class="key ruled_out">"Ruled out"</span>
      }
      if evidence.has_several() {
        <span class="key cue">"Early cue"</span>
        <span class="key cue hollow">"Late cue"</span>
      }
    </figcaption>
    // A finger only counts once it's lifted, since until then it may be scrolling the page.
    <div
      class="plot"
      on.pointerdown={
        @is_dragging = event.button == 0 and not event.touch
        if @is_dragging { move_cue(event) }
      }
      on.pointermove={if @is_dragging and event.pressure > 0.0 { move_cue(event) }}
      on.pointerup={
        @is_dragging = false
        if event.touch { move_cue(event) }
      }
      on.pointercancel={@is_dragging = false}
    >
      <Grid plot={@plot}/>
      <svg viewBox="0 0 100 100" preserveAspectRatio="none" role="img" aria-label="Drift over time">
        for curve in @plot.curves.sorted_by(it => -Int(it.standing)) {
          <polyline class={curve.standing.name} points={path_of(curve, @plot)}/>
        }
      </svg>
      for i, cue in @plot.seen key i {
        <Dot
          plot={@plot}
          at={cue.at}
          class={if cue.is_late { "late-cue" } else { "early-cue" }}
          class.numbered={evidence.has_several()}
        >
          // With several segments there's only room for their numbers.
          match (evidence.has_several(), cue.is_late) {
            (false, false) => <span>"Early cue"</span>
            (false, true) => <span>"Late cue"</span>
            (true, false) => "{cue.segment + 1}"
            (true, true) => {}
          }
        </Dot>
      }
      if desk.placement is some(placed) {
        <Playhead plot={@plot} placed={placed} evidence={evidence} trial={trial}/>
      }
      for tag in @plot.tags() {
        <span class="tag" style.top="{tag.y}%">
          "No. {tag.place}" if tag.others > 0 { <small>" and {tag.others} more"</small> }
        </span>
      }
    </div>
    <p class="muted">
      "Minutes after {@origin}. Up is later. Click or tap anywhere to convert the cue there."
    </p>
  </figure>
}

fn path_of(curve: Curve, plot: Plot) -> Text {
  curve.points
    .map(it => "{plot.x(it.seconds).to_fixed(2)},{plot.y(it.drift).to_fixed(2)}")
    .join(" ")
}

view Grid(plot: Plot) {
  for drift in plot.drift.ticks() {
    <div class="level" class.zero={drift == 0} style.top="{plot.y(drift)}%">
      <span>
        {signed_seconds(drift, if plot.drift.step < 1000 { 1 } else { 0 })}
      </span>
    </div>
  }
  for seconds in plot.time.ticks() {
    <span class="minute" style.left="{plot.x(seconds)}%">"{seconds / 60}"</span>
  }
}

fn signed_seconds(milliseconds: Int, places: Int) -> Text {
  if milliseconds == 0 { return "0" }
  sign = if milliseconds < 0 { "−" } else { "+" }
  "{sign}{(F64(milliseconds.abs()) / 1000.0).to_fixed(places)} s"
}

view Dot(plot: Plot, at: Point, children: view(), ...div) {
  <div
    class="dot"
    class.on-right={plot.x(at.seconds) > 50.0}
    class.falling={at.drift < 0}
    style.left="{plot.x(at.seconds)}%"
    style.top="{plot.y(at.drift)}%"
    ...
  >
    children()
  </div>
}

// Marks the cue that's being converted.
view Playhead(plot: Plot, placed: Placement, evidence: Evidence, trial: Trial) {
  live seconds = seconds_to(placed.cue, evidence)
  live x = plot.x(@seconds)
  live scaling = trial.timeline.scaling

  if plot.time.has(@seconds) {
    <div class="playhead" style.left="{@x}%"></div>
    <p class="readout timecode" style.left="{@x}%" style.translate="{-@x}%">
      <span class="timecode of-file">{@scaling.from.write(placed.cue)}</span>
      " → "
      <span class="timecode of-picture">
        {placed.moved.map(it => @scaling.to.write(it.label)) else "cut"}
      </span>
    </p>
  }
}
