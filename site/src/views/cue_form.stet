// The form for each segment's cues, and for what the segments share.
import icons { Icon }
import ../aim
import ../desk
import ../form { Form }
import ../rules/entry { Entry }
import ../rules/rate { Rate }
import ../rules/sheet { Pair, Tolerance, TypedSegment, max_segments }

pub view CueForm() {
  live file_entries = desk.sheet.file().entries()
  live picture_entries = desk.sheet.picture().entries()

  <section class="cue-form panel" class.long={desk.has_several} aria-label="Cues">
    <p class="muted">
      "Pick one cue near the start and one near the end. Note where the file puts each, and where it belongs in the picture."
      if desk.has_several {
        " After a break or a cut, the early cue is the first one that follows it. Only one segment needs a late cue."
      }
    </p>
    for i, segment in desk.form.segments {
      typed = segment.typed
      <div class="segment {aim.undo_scope}">
        if desk.has_several { <SegmentHeading segment={i}/> }
        <PairFields
          side="file"
          segment={i}
          pair={typed.file}
          entries={@file_entries[2 * i..2 * i + 2]}
          on.change={desk.fill_in_segment(i, TypedSegment { ..typed, file: value })}
        />
        <PairFields
          side="picture"
          segment={i}
          pair={typed.picture}
          entries={@picture_entries[2 * i..2 * i + 2]}
          on.change={desk.fill_in_segment(i, TypedSegment { ..typed, picture: value })}
        />
        <AddSegment after={i} class="small">
          if desk.has_several {
            "Add a segment after segment {i + 1}"
          } else {
            "Add a segment after a break or a cut"
          }
        </AddSegment>
      </div>
    }
    if desk.sheet.segments.size == max_segments {
      <small class="muted">"A program can have {max_segments} segments at most."</small>
    }
    <RateField
      side="file"
      rate={desk.sheet.file_rate}
      on.change={desk.fill_in(Form { ..desk.form, file_rate: value })}
    />
    <RateField
      side="picture"
      rate={desk.sheet.picture_rate}
      on.change={desk.fill_in(Form { ..desk.form, picture_rate: value })}
    />
    <label>
      "Allow a miss of"
      <select
        value={desk.sheet.tolerance}
        on.change={desk.fill_in(Form { ..desk.form, tolerance: value })}
      >
        for tolerance in Tolerance.all {
          <option value={tolerance.name}>{tolerance.title}</option>
        }
      </select>
    </label>
    <small class="muted">
      "DF is drop-frame counting, usually written with a semicolon. NDF is non-drop."
    </small>
  </section>
}

fn remove(segment: Size, click: PointerEvent) {
  if not aim.accept_removal(click) { return }
  desk.remove_segment(segment)
  Window.focus("file-early-{segment - 1}")
}

view SegmentHeading(segment: Size) {
  <header>
    <h2>"Segment {segment + 1}"</h2>
    if segment > 0 {
      <button
        class="small ghost"
        aria-label="Remove segment {segment + 1}"
        on.click={remove(segment, event)}
      >
        <Icon name={icons.x}/>"Remove"
      </button>
    }
  </header>
}

pub view AddSegment(after: Size, children: view(), ...button) {
  <button
    class="add-segment"
    disabled={desk.sheet.segments.size == max_segments}
    on.click={
      desk.add_segment_after(after)
      Window.focus("file-early-{after + 1}")
    }
    ...
  >
    <Icon name={icons.plus}/>children()
  </button>
}

// `entries` are those of the early cue and the late one.
view PairFields(side: Literal, segment: Size, pair: Pair, entries: [Entry], on.change: Pair) {
  live which = if desk.has_several { " of segment {segment + 1}" } else { "" }

  <fieldset class="side-fields of-{side}">
    <legend>"In the {side}"</legend>
    <label>
      "Early cue"
      <LabelField
        name="{side}-early-{segment}"
        entry={entries[0]}
        aria-label="Early cue{@which} in the {side}"
        text={pair.early}
        on.type={on.change(Pair { ..pair, early: value })}
      />
    </label>
    <label>
      "Late cue"
      <LabelField
        name="{side}-late-{segment}"
        entry={entries[1]}
        aria-label="Late cue{@which} in the {side}"
        text={pair.late}
        on.type={on.change(Pair { ..pair, late: value })}
      />
    </label>
    <Complaint name="{side}-early-{segment}" opening="Early cue{@which}: " entry={entries[0]}/>
    <Complaint name="{side}-late-{segment}" opening="Late cue{@which}: " entry={entries[1]}/>
  </fieldset>
}

view RateField(side: Literal, rate: Rate?, on.change: Rate?) {
  <label>
    "Frame rate of the {side}"
    <select aria-label="Frame rate of the {side}" value={rate} on.change={on.change(value)}>
      <option value="">"Not sure: try them all"</option>
      for known in Rate.all { <option value={known.name}>{known.title}</option> }
    </select>
  </label>
}

// A field for a timecode. Draw a Complaint with the same name somewhere near it.
pub view LabelField(name: HtmlName, text: Str, entry: Entry, on.type: Text, ...input) {
  <input
    id={name}
    class="timecode"
    placeholder="HH:MM:SS:FF"
    autocomplete="off"
    spellcheck="false"
    aria-invalid={entry is not :accepted(_) | :refused(:blank)}
    aria-describedby="{name}-complaint"
    value={text}
    on.input={on.type(value)}
    ...
  />
}

// `opening` says which field is meant, where there's more than one.
pub view Complaint(name: HtmlName, entry: Entry, opening: Str = "") {
  if entry is :refused(refusal) and refusal != :blank {
    <p id="{name}-complaint" class="complaint" role="alert">"{opening}{refusal.message()}"</p>
  }
}
