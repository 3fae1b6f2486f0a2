import unicode
import ./explanation { Explanation }
import ./helpers {
  evening_news, meeting, non_drop_file, problem_at, slips_of, slips_typing, to_drop_frame, trial_at,
}
import ./label { Label }
import ./lookup { place_cue }
import ./problem { Excerpt }
import ./retime { retime }
import ./trial { Trial }
import ./warnings { doubts_in }

// This is the table at the top of slips.stet.
table Kind             | example: Str  | only_warns: Bool {
  near_miss            | "01:30:10.00" | false
  lettered_label       | "l1:30:10:00" | false
  lettered_hour        | "l:30:10:00"  | false
  spoiled_label        | "01:30L10:00" | true
  broken_near_miss     | "013:0-10:00" | true
  label_without_frames | "01:30:10"    | true
  label_without_marks  | "01301000"    | true
}

test "each kind of slip refuses its file at the start of a line, and some only warn further along" {
  kind = each(Kind.all)
  written = kind.example
  expect to_drop_frame("01:00:00:00\n{written} Two")
    == :refused([problem_at(2, 0, written, :mistyped)])

  further = "01:00:00:00 {written} Two"
  if kind.only_warns {
    expect to_drop_frame(further) == :corrected("01:00:00;00 {written} Two", 1)
    expect doubts_in(further) == [Excerpt { line: 1, start: 12, written }]
  } else {
    expect to_drop_frame(further) == :refused([problem_at(1, 12, written, :mistyped)])
  }
}

// Slips that refuse their file wherever they are.

test "a mistyped timecode refuses the whole file, wherever in its line it is" {
  written = each(
    "01:30:10.00",
    "01:30:1000",
    "0130:10:00",
    "01.30:10;00",
    "1:30:10.00",
    "01:30::10:00",
    "01:3O:10:00",
    "01:30:l0:00",
    "01:30:10,500",
  )
  before = each("", "é ", "01:20:00:00,", "OUT:")
  expect to_drop_frame("01:00:10:00 One\n{before}{written}{each("", ", 01:40:00:00 Two")}")
    == :refused([problem_at(2, before.size, written, :mistyped)])
}

test "every mistyped timecode in a line is listed" {
  expect to_drop_frame("01:00:10:00\n01:30:10.00 01:30:1200") == :refused([
    problem_at(2, 0, "01:30:10.00", :mistyped),
    problem_at(2, 12, "01:30:1200", :mistyped),
  ])
}

test "a letter that's typed for the first digit doesn't leave a shorter label" {
  expect to_drop_frame("l0:30:10:00 One") == :refused([problem_at(1, 0, "l0:30:10:00", :mistyped)])
}

test "a letter for the first digit is found when its label ends the file" {
  expect retime("01:30:10;00 l1:30:12;00", evening_news())
    == :refused([problem_at(1, 12, "l1:30:12;00", :mistyped)])
}

test "a letter for the first digit refuses the file, whatever is on either side of its label" {
  (before, after) =
    (each("", " ", "01:20:00:00,", "OUT:"), each("", "\n", "\r\n", " ", ",01:40:00:00"))
  written = "{each("l", "O", "a", "Z")}1:30:12:00"
  expect to_drop_frame("01:00:10:00\n{before}{written}{after}")
    == :refused([problem_at(2, before.size, written, :mistyped)])
}

test "no letter that's typed into a cue gets it read as another cue" {
  (label, before) = (each("10:59:07:29", "23:00:00:00"), each("", "01:20:00:00,"))
  moved = place_cue(label, non_drop_file())?.moved else panic("the cue is valid")
  meant = moved.label.write(true)
  for slip in slips_of(label).filter(it => it.lower_ascii() != it.upper_ascii()) {
    if to_drop_frame("{before}{slip} Two") is :corrected(text, _) {
      expect text.contains(meant) or not doubts_in(text).is_empty()
    }
  }
}

// Slips that refuse their file at the start of a line, and only warn further along.

test "what's in doubt is a cue at the start of a line, and is only pointed out elsewhere" {
  written = each("01:30:10", "1:30:10", "01301000", "01.30.10.00", "10:30-11:45", "01:30:10 00")
  expect to_drop_frame("01:00:00:00\n{each(" ", "\t")}{written}{each(" ", ",")}Two")
    == :refused([problem_at(2, 1, written, :mistyped)])
  expect to_drop_frame("01:00:00:00 {written}\nAt {written}")
    == :corrected("01:00:00;00 {written}\nAt {written}", 1)
  expect doubts_in("01:00:00:00\né {written}, or so") == [Excerpt { line: 2, start: 3, written }]
}

test "a cue that's spoiled by any character, or has a one-digit hour, refuses its file" {
  written =
    each("01:30Ö10;00", "01:3à:30;00", "01:30：10:00", "1:30L20;00", "1:3x:30;00", "é1:30:10;00")
  expect retime("01:10:00;00 One\n{written} Two", evening_news())
    == :refused([problem_at(2, 0, written, :mistyped)])
}

test "further along its line, such a cue is in doubt" {
  (first, written) = each(("01:10:00;00", "01:30Ö12:00"), ("1:10:00;00", "1:30:1x;00"))
  expect retime("{first} {written}", evening_news()) == :corrected("01:09:59:12 {written}", 1)
  expect doubts_in("{first} {written}") == [Excerpt { line: 1, start: first.size + 1, written }]
}

// Text that isn't a slip.

test "dialogue and headers aren't taken for mistyped timecodes" {
  words = each(
    "3:00, 4:00, whenever.",
    "10:30, 11:45 or noon",
    "10,000,000 people",
    "192.168.1.1",
    "08.01.2027",
    "68547758",
    "23456789: ; ",
    "68.54.77.58",
    "1:1,000,000",
    "::::::::::::",
    "Creation Time=12:30:15",
    "2027-01-08 12:30:15",
    "2027-01-08T12:30:15+01:00",
    `{"id":1234567,"x":100,"y":200}`,
    "9420 9420 9470 9470",
    "10:30-1:45",
    "10:30から11:45",
    "Durée:12:30:15",
  )
  expect to_drop_frame("{words}\n01:00:00:00\t{words}")
    == :corrected("{words}\n01:00:00;00\t{words}", 1)
}

expect doubts_in("01:00:00:00\t9420 9470 T52S52F01301200Z at 3:00, 4:00 or 10:30").is_empty()

test "accents, a time of day and a one-digit hour aren't slips" {
  file = "01:10:00;00 Ça commence à 20:30 ♪\n1:30:10;00 Two"
  expect retime(file, evening_news())
    == :corrected("01:09:59:12 Ça commence à 20:30 ♪\n01:30:08:06 Two", 2)
  expect doubts_in(file).is_empty()
}

test "a symbol before a one-digit hour is a separator" {
  symbol = each("!", "♪", "→", "：", "\u{200e}", "▶\u{fe0f}", "1 ")
  expect retime("{symbol}1:30:10;00", evening_news()) == :corrected("{symbol}01:30:08:06", 1)
}

// Every slip of one keystroke.

test "no one slip gets a cue that starts its line passed over" {
  for slip in slips_of(each("01:30:10:00", "10:59:07;29", "1:30:10;00")) {
    // Some slips leave a valid label, which is then corrected like any other.
    expect (slip, to_drop_frame("01:00:10:00\n{slip}\tTwo")) is (_, :refused(_) | :corrected(_, 2))
  }
}

// What comes before a cue, where it isn't at the start of its line.
const columns = [
  "00:00:00:00 ", "7,00:00:00:00,", "IN00:00:00:00 OUT", "00:00:00:00 ♪", "0:00:00:00 end=\"",
]

fn expect_slips_are_caught(cue: Str, typed: Str, is_letter: Bool, trial: Trial) {
  for slip in slips_typing(typed, cue) {
    // Whatever comes in front of a whole cue leaves that cue as it was.
    if (slip.at == 0 and slip.is_extra) or place_cue(slip.text, trial) is not none { continue }

    // A symbol before the hour's last digit looks like a separator, and README.md gives that limit.
    is_before_short_label = cue.size == 11 and slip.at == if slip.is_extra { 1 } else { 0 }
    if is_before_short_label and not is_letter { continue }

    for start in ["", " ", "\u{200e}", "\u{feff}\t"] {
      line = "{start}{slip.text} Two"
      expect (line, retime("00:00:00:00\n{line}", trial)) is (_, :refused(_))
    }

    for before in columns {
      line = "{before}{slip.text} Two"
      is_refused = retime(line, trial) is :refused(_)
      expect (line, is_refused or not doubts_in(line).is_empty()) == (line, true)
      if slip.at == 0 and is_letter and not before.ends_with("OUT") {
        expect (line, is_refused) == (line, true)
      }
    }
  }
}

test "any cue that any character spoils refuses its file at a line's start, and is in doubt after" (
  label: Label,
  has_semicolon: Bool,
  typed: Char,
) {
  // These make two lines of a cue, and README.md gives that limit.
  if typed is '\r' | '\n' { return }
  trial = trial_at(meeting("00:00:00:00", "00:00:00:00"), Explanation {
    file: :fps_60,
    picture: :fps_60,
    transfer: :same_speed,
  })

  cue = each(
    label.write(has_semicolon),
    Label { ..label, hours: label.hours % 10 }.write(has_semicolon)[1..],
  )
  expect_slips_are_caught(cue, "{typed}", unicode.is_letter(typed), trial)
}

test "no key of these keyboards spoils a cue without a word" {
  cue = each("01:30:10:00", "1:30:10;00")
  for code in 32..127 {
    typed = Char(u8(code))
    expect_slips_are_caught(cue, "{typed}", unicode.is_letter(typed), evening_news())
  }

  // A digit of another script is no separator either.
  for typed in "éàçÖÑěжΩשكภ字𐐀１٢".chars {
    expect_slips_are_caught(cue, "{typed}", true, evening_news())
  }

  for typed in ["\t", "：", "§", "–", "\u{a0}", "\u{200b}", "😀", "❤\u{fe0f}"] {
    expect_slips_are_caught(cue, typed, false, evening_news())
  }
}
