// Converts any other cue, and shows the working, or finds a time from the picture in the file.
import icons { Icon }
import widgets/tabs
import ../aim
import ../desk
import ../rules/answers { answers_for }
import ../rules/correction { Conversion }
import ../rules/lookup { find_time, read_cue, read_time }
import ../rules/problem { Reason }
import ../rules/trial { Trial }
import ../words/working
import ./cue_form { Complaint, LabelField }
import ./film_strip { FilmStrip }
import ./verdict { Caveat }
import ./whole_file { WholeFile }

table Mode     | title: Str {
  one_cue      | "To any cue"
  from_picture | "From the picture"
  whole_file   | "To a whole file"
}

var mode = Mode.one_cue

pub view Converter(trial: Trial) {
  <section class="converter panel">
    <h2>"Apply the correction"</h2>
    <tabs.Tabs
      id="modes"
      aria-label="What to convert"
      items={Mode.all}
      selected={@mode}
      on.select={@mode = value}
    >
      view label(tab) { {tab.title} }
    </tabs.Tabs>
    <Caveat trial={trial}/>
    <tabs.Panel id="modes">
      match @mode {
        :one_cue => <OneCue trial={trial}/>
        :from_picture => <FromPicture trial={trial}/>
        :whole_file => <WholeFile trial={trial}/>
      }
    </tabs.Panel>
  </section>
}

view OneCue(trial: Trial) {
  live picture = trial.explanation.picture
  live entry = read_cue(desk.cue, trial)
  live answer = desk.conversion.map(moved => @picture.counting.write(moved.label))

  <div class="stack">
    <div class="readouts">
      <label class="of-file">
        "In the file, at {trial.explanation.file.title}"
        <LabelField
          key={aim.converter_key}
          name="cue"
          aria-label="Cue to convert"
          text={desk.cue}
          entry={@entry}
          on.type={desk.type_cue(value)}
        />
      </label>
      <div class="jog">
        <button
          class="icon"
          aria-label="Previous frame"
          disabled={desk.placement is none}
          on.click={desk.step_cue(-1)}
        >
          <Icon name={icons.step_back}/>
        </button>
        <button
          class="icon"
          aria-label="Next frame"
          disabled={desk.placement is none}
          on.click={desk.step_cue(1)}
        >
          <Icon name={icons.step_forward}/>
        </button>
      </div>
      <label class="of-picture">
        "In the picture, at {@picture.title}"
        <output class="timecode">{@answer else "--:--:--:--"}</output>
      </label>
      if desk.placement is some(placed) {
        <FilmStrip
          class="of-file"
          aria-label="Nearby frames of the file"
          frame={placed.file_frame}
          counting={trial.explanation.file.counting}
        />
      }
      if desk.conversion is some(moved) {
        <FilmStrip
          class="of-picture"
          aria-label="Nearby frames of the picture"
          frame={moved.picture_frame}
          counting={@picture.counting}
        />
      }
    </div>
    <Complaint name="cue" entry={@entry}/>
    if desk.placement is some(placed) {
      if trial.timeline.lands_before_zero(placed) {
        <p class="before-zero alert warning" role="alert">
          "This cue lands before the picture's zero, on the day before."
        </p>
      }
      if placed.moved is some(moved) {
        <Working trial={trial} moved={moved}/>
      } else {
        <p class="cut alert warning" role="alert">{Reason.cut(placed.segment).message()}</p>
      }
      if desk.fitting.size > 1 { <AllAnswers cue={desk.cue}/> }
    }
  </div>
}

view Working(trial: Trial, moved: Conversion) {
  <ol class="working" aria-label="Working">
    for i, step in working.steps(trial, moved.cue) key i {
      <li>
        <span class="step">{step.title}</span>
        <div>
          for j, line in step.lines key j { <p class="timecode">{line}</p> }
        </div>
      </li>
    }
  </ol>
}

view AllAnswers(cue: Str) {
  <h3>"Where each explanation that fits would put it"</h3>
  <ul class="answers">
    for i, answer in answers_for(cue, desk.fitting) key i {
      <li>
        <span class="timecode of-picture">
          match answer.landing {
            :at(label) => "{label}"
            :cut => "cut"
            :no_such_cue => "no such cue"
          }
        </span>
        " "
        <small class="muted">"No. {answer.places.map(place => "{place}").join(", ")}"</small>
      </li>
    }
  </ul>
}

view FromPicture(trial: Trial) {
  live file = trial.explanation.file
  live entry = read_time(desk.time, trial)
  live origin = find_time(desk.time, trial)
  live answer = @origin?.label.map(label => @file.counting.write(label))

  <div class="stack">
    <div class="readouts backward">
      <label class="of-picture">
        "In the picture, at {trial.explanation.picture.title}"
        <LabelField
          key={aim.converter_key}
          name="time"
          aria-label="Time in the picture"
          text={desk.time}
          entry={@entry}
          on.type={desk.type_time(value)}
        />
      </label>
      <label class="of-file">
        "In the file, at {@file.title}"
        <output class="timecode">{@answer else "--:--:--:--"}</output>
      </label>
    </div>
    <Complaint name="time" entry={@entry}/>
    if @origin is some(origin) {
      if origin.label is none {
        <p class="in-break alert warning" role="alert">
          "This time is in what was added to the picture before segment {origin.segment + 2}, so it has no place in the file."
        </p>
      } else if trial.timeline.has_several() {
        <p class="in-segment" role="status">"It's in segment {origin.segment + 1}."</p>
      }
    }
  </div>
}
