import ./correction { Meeting }
import ./entry { read_entry }
import ./evidence { Clues, Evidence, Segment, punctuation_in }
import ./explanation { Explanation }
import ./label { Label }
import ./model
import ./problem { Excerpt, Problem, Reason }
import ./ranking { rank }
import ./rate { Rate }
import ./retime { Retimed, retime }
import ./scan { timecode_spans }
import ./trial { Trial, trial_of }

pub fn at(text: Str) -> Label { Label.parse(text) else panic("not a label") }

pub fn meeting(file: Str, picture: Str) -> Meeting {
  Meeting { file: at(file), picture: at(picture) }
}

// `labels` are the early cue in the file and in the picture, and then any late one. A comma starts
// another segment.
pub fn seen(labels: Str, picture_rate: Rate?) -> Evidence {
  segments = labels.split_text(", ").map(part => {
    cues = part.split(' ').list().chunks(2).map(pair => meeting(pair[0], pair[1]))
    Segment { early: cues[0], late: cues.get(1) }
  })

  words = labels.split(' ').list()
  Evidence {
    segments,
    file: Clues { punctuation: punctuation_in(words[0]) },
    picture: Clues { rate: picture_rate, punctuation: punctuation_in(words[1]) },
    tolerance: 2,
  }
}

// The evening news, whose file counts in drop-frame and whose picture doesn't.
pub const news = "01:00:48;02 01:00:48:02 01:58:10;27 01:58:07:11"

// A break was added before segment 2, and a scene was cut before segment 3.
pub const episode = "01:00:10:00 01:00:10;00 01:11:30:12 01:11:31;05, 01:12:00:00 01:14:00;26 01:28:45:20 01:30:47;19, 01:30:00:00 01:31:31;26"

pub fn evening_news() -> Trial { rank(seen(news, :fps_29_97_ndf))[0] }

pub fn non_drop_file() -> Trial {
  rank(seen("01:00:00:00 01:00:00;00 02:00:00:27 02:00:04;15", :fps_29_97_df))[0]
}

pub fn to_drop_frame(file: Str) -> Retimed { retime(file, non_drop_file()) }

pub fn problem_at(line: Size, start: Size, written: Str, reason: Reason) -> Problem {
  Problem { excerpt: Excerpt { line, start, written }, reason }
}

pub fn pin_at(frames: (u32, u32), truth: Explanation) -> Meeting {
  Meeting {
    file: model.label_of(frames.0, truth.file),
    picture: model.label_of(frames.1, truth.picture),
  }
}

// How a program was edited. Each part lasts for so many frames of the file, and then so many
// frames of the picture are added, or cut if that's negative.
pub data Edits { starts: (u32, u32), parts: List<(u16, i16)> }

// Returns up to 20 early cues. A cut leaves at least a frame of its part, and the program stops
// short of 12 hours, as the form demands.
pub fn Edits.pins(self, truth: Explanation) -> List<Meeting> {
  var pins = [pin_at(@starts, truth)].list(), in_file = 0, in_picture = 0
  for (length, added) in @parts[..min(@parts.size, 19)] {
    in_file += 1 + Int(length)
    in_picture += max(model.frames_on_air(1 + Int(length), truth) + added, 1)
    if in_file > model.frames_before(719, truth.file) { break }
    if in_picture > model.frames_before(719, truth.picture) { break }
    pins.push(Meeting {
      file: model.label_of(Int(@starts.0) + in_file, truth.file),
      picture: model.label_of(Int(@starts.1) + in_picture, truth.picture),
    })
  }

  pins
}

// The file's rate has been chosen.
pub fn trial_among(pins: [Meeting], truth: Explanation) -> Trial {
  segments = pins.map(pin => Segment { early: pin, late: pin })
  file = Clues { rate: truth.file }
  evidence = Evidence { segments, file, picture: Clues {}, tolerance: 1 }
  trial_of(truth, evidence) else panic("a pin isn't valid")
}

pub fn trial_at(pin: Meeting, truth: Explanation) -> Trial { trial_among([pin], truth) }

// Returns a label within so many frames of one of the early cues.
pub fn cue_among(pins: [Meeting], which: u8, step: i16, truth: Explanation) -> Label {
  start =
    model.frame_of(pins[Int(which) % pins.size].file, truth.file) else panic("a pin isn't valid")
  model.label_of(start + step, truth.file)
}

// What may come after a cue in a generated file.
pub table Filler | text: Str {
  space          | " "
  comma          | ","
  arrow          | " --> "
  new_line       | "\n"
  scc            | "\t9420 94ae\r\n\r\n"
  song           | ": ♪ é at 12:30:15 ♪\n"
}

pub data Cue { frame: u32, has_semicolon: Bool, is_short: Bool, filler: Filler }

pub fn Cue.written(self, truth: Explanation) -> Text {
  full = model.label_of(@frame, truth.file).write(@has_semicolon)
  "{if @is_short { full.strip_prefix("0") else full } else { full }}{@filler.text}"
}

pub fn labels_in(line: Str) -> List<Label> {
  timecode_spans(line).filter_map(span => read_entry(line[span.start..span.end], :fps_60).label())
}

pub fn points_into(file: Str, excerpt: Excerpt) -> Bool {
  line = file.split('\n').list()[excerpt.line - 1]
  not excerpt.written.is_empty() and line[excerpt.start..].starts_with(excerpt.written)
}

// A label with something typed in place of the character at `at`, or else in front of it.
pub data Slip { text: Text, at: Size, is_extra: Bool }

pub fn slips_typing(typed: Str, label: Str) -> List<Slip> {
  var slips = List<Slip>()
  for at in 0..label.size {
    slips.push(Slip { text: "{label[..at]}{typed}{label[at + 1..]}", at, is_extra: false })
    slips.push(Slip { text: "{label[..at]}{typed}{label[at..]}", at, is_extra: true })
  }

  slips
}

// Each way to drop a character, swap two, or type a wrong or an extra one from ASCII.
pub fn slips_of(label: Str) -> List<Text> {
  var slips = List<Text>()
  for at in 0..label.size {
    (before, here, after) = (label[..at], label[at..at + 1], label[at + 1..])
    slips.push("{before}{after}")
    if not after.is_empty() { slips.push("{before}{after[..1]}{here}{after[1..]}") }
  }

  for code in 32..127 {
    slips.append(slips_typing("{Char(u8(code))}", label).map(it => it.text))
  }

  slips
}

// The numbers that a reader sees in a line, apart from any label.
pub fn numbers_in(line: Str) -> List<Int> {
  line
    .replace("−", "-")
    .replace(",", "")
    .replace(")", "")
    .replace("/", " ")
    .split(' ')
    .list()
    .filter_map(word => word.to_int())
}
