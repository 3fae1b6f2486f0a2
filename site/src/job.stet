// A job is all that the captioner has typed and chosen. It's kept in the page's address, so that it
// outlasts a reload and can be sent to someone.
import url
import ./examples { Example }
import ./rules/rate { Rate }
import ./rules/sheet { Sheet, Side, Tolerance }

// `place` is that of the explanation in use, counting from 1.
pub data Job { sheet: Sheet, cue: Text, place: Int }

// An address with no cues in it opens the first example.
pub fn Job.read(address: Str) -> Job {
  query = address.cut('#').0.cut('?').1 else ""
  if url.find_param(query, "file_early") is none {
    return Job { sheet: Example.news.sheet(), cue: Example.news.cue, place: 1 }
  }

  sheet = Sheet {
    file: read_side(query, "file"),
    picture: read_side(query, "picture"),
    tolerance: Tolerance.from_name(param(query, "tolerance")) else Sheet {}.tolerance,
  }

  Job { sheet, cue: param(query, "cue"), place: param(query, "use").to_int() else 1 }
}

fn read_side(query: Str, name: Str) -> Side {
  Side {
    rate: Rate.from_name(param(query, "{name}_rate")),
    early: param(query, "{name}_early"),
    late: param(query, "{name}_late"),
  }
}

fn param(query: Str, name: Str) -> Text { url.find_param(query, name) else "" }

pub fn Job.address(self) -> Href {
  var query = ""
  write_side(edit query, "file", @sheet.file)
  write_side(edit query, "picture", @sheet.picture)
  url.add_param(edit query, "tolerance", @sheet.tolerance.name)
  url.add_param(edit query, "cue", @cue)
  url.add_param(edit query, "use", "{@place}")
  safe_href("?{query}") else panic("a query is always a safe address")
}

fn write_side(edit query: Text, name: Str, side: Side) {
  url.add_param(edit query, "{name}_early", side.early)
  url.add_param(edit query, "{name}_late", side.late)
  if side.rate is some(rate) { url.add_param(edit query, "{name}_rate", rate.name) }
}
