// Applies the correction to a whole caption file.
import browser
import icons { Icon }
import page
import router
import uploads { DropZone, FileButton }
import extra/code_view { Code, CodeField, Mark }
import widgets/toasts
import ../rules/label { Label }
import ../rules/packing { Packing, byte_order_mark, unpack }
import ../rules/problem { Excerpt, Problem }
import ../rules/ranking { Trial }
import ../rules/retime { retime }
import ../rules/warnings { cues_before_zero, doubts_in, lines_across_segments }

// No caption file is this large, but the video that's dropped by mistake is.
const max_megabytes = 20
const max_listed = 5

// `on_disk` is the text as it was last opened or downloaded. Each file that's opened has its own
// `id`, and so its own field, since a field would keep its undo steps from one file to the next.
data Captions { id: Text = "", name: Text, packing: Packing, text: Text = "", on_disk: Text = "" }

// This isn't in the view, which goes away whenever one of the form's cues is half typed.
var captions = Captions { name: "captions.txt", packing: Packing.plain() }
live has_unsaved_work = @captions.text != @captions.on_disk and not @captions.text.is_blank()

task guard_unsaved_work {
  run while @has_unsaved_work

  await router.ask_before_leaving("Leave without downloading your captions?")
}

action open(file: File) {
  restart if running

  name = Files.name(file)
  if Files.size(file) > max_megabytes * 1_000_000 {
    toasts.show("{name} is over {max_megabytes} MB, so it wasn't opened.", kind: :error)
  } else if await Files.read_bytes(file) is some(bytes) and bytes.utf8() is some(text) {
    replace_captions(text, name)
  } else {
    toasts.show("{name} isn't UTF-8 text, so it wasn't opened.", kind: :error)
  }
}

action replace_captions(file: Text, name: Text) {
  overlap if running

  (text, packed_as) = unpack(file)
  was_unsaved = @has_unsaved_work
  if document.active_element?.id == "captions" { Window.focus("captions") }
  before = replace(edit @captions, Captions {
    id: page.uuid(),
    name,
    packing: packed_as,
    text,
    on_disk: text,
  })

  if was_unsaved and await toasts.show_with_button("Your captions were replaced.", "Undo") {
    @captions = before
  }
}

fn download(corrected: Str, name: Str) {
  Files.download(File([@captions.packing.pack(corrected)], name))
  @captions.on_disk = @captions.text
}

fn open_first(files: [File]) {
  if files.first() is some(file) { open(file) }
}

pub view WholeFile(trial: Trial) {
  live retimed = retime(@captions.text, trial)
  live is_corrected = @retimed is :corrected(_, _)

  // This has its own live value so that it isn't worked out again when another row is chosen.
  live doubts = doubts_in(@captions.text)
  live warnings: List<Warning> = if @is_corrected {
    [
      Warning { concern: :doubt, excerpts: @doubts },
      Warning { concern: :before_zero, excerpts: cues_before_zero(@captions.text, trial) },
      Warning { concern: :spanning, excerpts: lines_across_segments(@captions.text, trial) },
    ]
  } else {
    []
  }

  live flagged = match @retimed {
    :refused(problems) => problems.map(problem => problem.excerpt)
    else => @warnings.flat_map(it => it.excerpts).sorted_by(it => (it.line, it.start))
  }

  <DropZone class="whole-file stack" on.files={open_first(value)}>
    <header>
      <p class="muted">
        "Paste or drop any text with HH:MM:SS:FF timecodes, such as an SCC file or a cue list. Only the timecodes change, and the file never leaves your browser."
      </p>
      <FileButton multiple={false} on.files={open_first(value)}>
        <Icon name={icons.folder_open}/>"Open a file"
      </FileButton>
    </header>
    <div class="captions" on.mount={draw_as_edited(element)}>
      <CodeField
        key={@captions.id}
        id="captions"
        aria-label="Caption file"
        placeholder="01:10:00:00  Good evening."
        value={edit @captions.text}
        marks={marks(@flagged, @captions.text)}
        on.input={@captions.packing.forget_mixed_ends()}
      />
    </div>
    match @retimed {
      :corrected(text, count) => {
        for warning in @warnings {
          if not warning.excerpts.is_empty() { <WarningList warning={warning}/> }
        }
        <Corrected text={text} count={count} trial={trial}/>
      }
      :refused(problems) => <Problems problems={problems}/>
      :out_of_reach(before, after) => <OutOfReach before={before} after={after} trial={trial}/>
      :no_timecodes => if not @captions.text.is_blank() {
        <p class="alert warning" role="alert">
          "There are no HH:MM:SS:FF timecodes here. Times in thousandths, as in SRT and WebVTT, aren't converted."
        </p>
      }
    }
  </DropZone>
}

// CodeField draws its marks on a copy of each line, under the textarea. The copy has a badge such
// as "U+200E" for an invisible character, so the two would be out of step. Hiding the badge isn't
// enough, since some of those characters have a width, and some turn their line round.
fn draw_as_edited(field: HTMLElement) {
  replace_badges(field)
  MutationObserver(_ => replace_badges(field))
    .observe(field, subtree: true, child_list: true, character_data: true)
}

fn replace_badges(field: HTMLElement) {
  for badge in field.query_selector_all(".color-invisible") {
    label = badge.first_child else continue
    code = label.node_value?.strip_prefix("U+")?.parse_digits(16) else continue
    label.node_value = "{Char.of(u32(code)) else panic("a badge names a character")}"
  }
}

// CodeField doesn't count a byte-order mark at the top, which is left by deleting the first of two
// files that were joined.
fn marks(excerpts: [Excerpt], text: Str) -> List<Mark> {
  uncounted = text.size - text.trim_prefix(byte_order_mark).size
  excerpts.map(it => {
    start = if it.line == 1 { it.start - uncounted } else { it.start }
    Mark { line: it.line, start, end: start + it.written.size }
  })
}

view Corrected(text: Str, count: Int, trial: Trial) {
  live name = "corrected-{@captions.name}"

  <Code text={text} title={@name}/>
  <div class="row">
    <button class="primary" on.click={download(text, @name)}>
      <Icon name={icons.download}/>"Download"
    </button>
    <span class="tally muted">
      "{count.with_noun("timecode", "timecodes")}, now at {trial.explanation.picture.title}. If a header names the rate, change that by hand."
    </span>
  </div>
}

view Problems(problems: [Problem]) {
  live slips = problems.filter(it => not it.is_cut())
  live cuts = problems.filter(it => it.is_cut())

  <div role="alert">
    <p class="tally">
      "Nothing was corrected."
      if not @slips.is_empty() {
        " Mend {@slips.size.with_noun("timecode", "timecodes")} first."
      }
      if not @cuts.is_empty() { " Delete {@cuts.size.with_noun("cut cue", "cut cues")}." }
    </p>
    <Complaints problems={@slips}/>
    <Complaints problems={@cuts}/>
  </div>
}

view Complaints(problems: [Problem]) {
  for i, problem in problems.first_items(max_listed) key i {
    <p class="complaint">"{cited(problem.excerpt)}. {problem.reason.message()}"</p>
  }
}

table Concern | class: Literal {
  doubt       | "doubt"
  before_zero | "before-zero"
  spanning    | "spanning"
}

data Warning { key concern: Concern, excerpts: List<Excerpt> }

fn Warning.advice(self) -> Text {
  count = @excerpts.size
  match @concern {
    :doubt => "Check {count.with_noun("time", "times")} that went uncorrected. If one is a cue and not dialogue, write it as HH:MM:SS:FF."
    :before_zero => "Check {count.with_noun("cue that lands", "cues that land")} before the picture's zero, on the day before. If the picture starts at 00:00:00, that puts the file out of order."
    :spanning => "Check {count.with_noun("line that spans", "lines that span")} segments. A caption that starts in one and ends in another is held through the break."
  }
}

view WarningList(warning: Warning) {
  <div role="alert">
    <p class="alert warning">{warning.advice()}</p>
    for i, excerpt in warning.excerpts.first_items(max_listed) key i {
      <p class={warning.concern.class}>{cited(excerpt)}</p>
    }
  </div>
}

fn cited(excerpt: Excerpt) -> Text { "Line {excerpt.line}, {excerpt.written}" }

view OutOfReach(before: Label, after: Label, trial: Trial) {
  live counting = trial.explanation.file.counting
  live (pin, advice) = if trial.timeline.has_several() {
    ("first early cue", "Correct the parts on each side of that separately.")
  } else {
    ("early cue", "Choose an early cue nearer the middle of the file.")
  }

  <p class="alert warning" role="alert">
    "Nothing was corrected. A correction reaches 12 hours each way from the {@pin}, and that runs out between {@counting.write(before)} and {@counting.write(after)}. {@advice}"
  </p>
}
