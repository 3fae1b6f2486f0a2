// The form for the two cues.
import ../desk
import ../rules/entry { Entry }
import ../rules/rate { Rate }
import ../rules/sheet { Sheet, Side, Tolerance }

pub view CueForm() {
  <section class="cue-form panel" aria-label="Two cues">
    <p class="muted">
      "Pick one cue near the start and one near the end. Note where the file puts each, and where it belongs in the picture."
    </p>
    <SideFields
      name="file"
      side={desk.sheet.file}
      on.change={desk.fill_in(Sheet { ..desk.sheet, file: value })}
    />
    <SideFields
      name="picture"
      side={desk.sheet.picture}
      on.change={desk.fill_in(Sheet { ..desk.sheet, picture: value })}
    />
    <label>
      "Allow a miss of"
      <select
        value={desk.sheet.tolerance}
        on.change={desk.fill_in(Sheet { ..desk.sheet, tolerance: value })}
      >
        for tolerance in Tolerance.all {
          <option value={tolerance.name}>{tolerance.title}</option>
        }
      </select>
    </label>
    <small class="muted">
      "DF is drop-frame counting, usually written with a semicolon. NDF is non-drop."
    </small>
  </section>
}

view SideFields(name: Literal, side: Side, on.change: Side) {
  <fieldset class="side-fields of-{name}">
    <legend>"In the {name}"</legend>
    <label>
      "Early cue"
      <LabelField
        name="{name}-early"
        entry={side.early_entry()}
        aria-label="Early cue in the {name}"
        text={side.early}
        on.type={on.change(Side { ..side, early: value })}
      />
    </label>
    <label>
      "Late cue"
      <LabelField
        name="{name}-late"
        entry={side.late_entry()}
        aria-label="Late cue in the {name}"
        text={side.late}
        on.type={on.change(Side { ..side, late: value })}
      />
    </label>
    <Complaint name="{name}-early" opening="Early cue: " entry={side.early_entry()}/>
    <Complaint name="{name}-late" opening="Late cue: " entry={side.late_entry()}/>
    <label class="rate">
      "Frame rate"
      <select
        aria-label="Frame rate of the {name}"
        value={side.rate}
        on.change={on.change(Side { ..side, rate: value })}
      >
        <option value="">"Not sure: try them all"</option>
        for rate in Rate.all { <option value={rate.name}>{rate.title}</option> }
      </select>
    </label>
  </fieldset>
}

// A field for a timecode. Draw a Complaint with the same name somewhere near it.
pub view LabelField(name: HtmlName, text: Str, entry: Entry, on.type: Text, ...input) {
  <input
    id={name}
    class="timecode"
    placeholder="HH:MM:SS:FF"
    autocomplete="off"
    spellcheck="false"
    aria-invalid={entry is not :accepted(_) | :refused(:blank)}
    aria-describedby="{name}-complaint"
    value={text}
    on.input={on.type(value)}
    ...
  />
}

// `opening` says which field is meant, where there's more than one.
pub view Complaint(name: HtmlName, entry: Entry, opening: Str = "") {
  if entry is :refused(refusal) and refusal != :blank {
    <p id="{name}-complaint" class="complaint" role="alert">"{opening}{refusal.message()}"</p>
  }
}
