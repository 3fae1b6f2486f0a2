// A field for captions, with parts of them marked. It's the code view's field, with a workaround
// for each place where that would draw a mark away from its text. caption_field.css has the rest.
import browser
import extra/code_view { CodeField, Mark }
import ../rules/packing { byte_order_mark }
import ../rules/problem { Excerpt }

pub view CaptionField(edit text: Text, flagged: [Excerpt], ...textarea) {
  <div class="captions" on.mount={draw_as_edited(element)}>
    <CodeField
      aria-label="Caption file"
      placeholder="01:10:00:00  Good evening."
      value={edit @text}
      marks={marks(flagged, @text)}
      ...
    />
  </div>
}

// CodeField draws its marks on a copy of each line, under the textarea. The copy has a badge such
// as "U+200E" for an invisible character, so the two would be out of step. Hiding the badge isn't
// enough, since some of those characters have a width, and some turn their line round.
fn draw_as_edited(field: HTMLElement) {
  replace_badges(field)
  MutationObserver(_ => replace_badges(field))
    .observe(field, subtree: true, child_list: true, character_data: true)
}

fn replace_badges(field: HTMLElement) {
  for badge in field.query_selector_all(".color-invisible") {
    label = badge.first_child else continue
    code = label.node_value?.strip_prefix("U+")?.parse_digits(16) else continue
    label.node_value = "{Char.of(u32(code)) else panic("a badge names a character")}"
  }
}

// CodeField doesn't count a byte-order mark at the top, which is left by deleting the first of two
// files that were joined.
fn marks(excerpts: [Excerpt], text: Str) -> List<Mark> {
  uncounted = text.size - text.trim_prefix(byte_order_mark).size
  excerpts.map(it => {
    start = if it.line == 1 { it.start - uncounted } else { it.start }
    Mark { line: it.line, start, end: start + it.written.size }
  })
}
