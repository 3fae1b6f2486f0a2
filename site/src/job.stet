// A job is all that the captioner has typed and chosen. It's kept in the page's address, so that it
// outlasts a reload and can be sent to someone.
import url
import ./examples { Example }
import ./rules/rate { Rate }
import ./rules/sheet { Pair, Sheet, Tolerance, TypedSegment, max_segments }

// `cue` is from the file, and `time` is from the picture. `place` is that of the explanation in
// use, counting from 1.
pub data Job { sheet: Sheet, cue: Text, time: Text = "", place: Int }

// An address with no cues in it opens the first example.
pub fn Job.read(address: Str) -> Job {
  query = address.cut('#').0.cut('?').1 else ""
  if url.find_param(query, "file_early") is none {
    return Job { sheet: Example.news.sheet(), cue: Example.news.cue, place: 1 }
  }

  sheet = Sheet {
    segments: List.filled_by(count_segments(query), i => TypedSegment {
      file: read_pair(query, "file", i),
      picture: read_pair(query, "picture", i),
    }),
    file_rate: Rate.from_name(param(query, "file_rate")),
    picture_rate: Rate.from_name(param(query, "picture_rate")),
    tolerance: Tolerance.from_name(param(query, "tolerance")) else Sheet {}.tolerance,
  }

  Job {
    sheet,
    cue: param(query, "cue"),
    time: param(query, "time"),
    place: param(query, "use").to_int() else 1,
  }
}

// A segment that's lost from the middle of an address comes back blank, and holds up the diagnosis.
// If it were passed over, its cues would be moved by another segment's correction.
fn count_segments(query: Str) -> Int {
  names = ["file_early", "file_late", "picture_early", "picture_late"]
  for segment in reverse 1..max_segments {
    if names.any(name => url.find_param(query, numbered(name, segment)) is not none) {
      return segment + 1
    }
  }

  1
}

fn read_pair(query: Str, side: Str, segment: Int) -> Pair {
  Pair {
    early: param(query, numbered("{side}_early", segment)),
    late: param(query, numbered("{side}_late", segment)),
  }
}

// The first segment's names have no number, as in addresses from before there were segments.
fn numbered(name: Str, segment: Int) -> Text {
  if segment == 0 { name } else { "{name}_{segment + 1}" }
}

fn param(query: Str, name: Str) -> Text { url.find_param(query, name) else "" }

pub fn Job.address(self) -> Href {
  var query = ""
  write_side(edit query, "file", @sheet.segments.map(it => it.file), @sheet.file_rate)
  write_side(edit query, "picture", @sheet.segments.map(it => it.picture), @sheet.picture_rate)
  url.add_param(edit query, "tolerance", @sheet.tolerance.name)
  url.add_param(edit query, "cue", @cue)
  if not @time.is_empty() { url.add_param(edit query, "time", @time) }
  url.add_param(edit query, "use", "{@place}")
  safe_href("?{query}") else panic("a query is always a safe address")
}

fn write_side(edit query: Text, side: Str, pairs: [Pair], rate: Rate?) {
  for segment, pair in pairs {
    url.add_param(edit query, numbered("{side}_early", segment), pair.early)
    url.add_param(edit query, numbered("{side}_late", segment), pair.late)
  }

  if rate is some(known) { url.add_param(edit query, "{side}_rate", known.name) }
}
