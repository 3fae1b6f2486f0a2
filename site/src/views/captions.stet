// The captions that are being corrected: opening them, editing them and downloading them.
import browser
import router
import widgets/toasts
import ../aim
import ../rules/packing { Packing, unpack }
import ../rules/problem { Excerpt }
import ./caption_field { CaptionField }

// No caption file is this large, but the video that's dropped by mistake is.
const max_megabytes = 20

// `on_disk` is the text as it was last opened or downloaded. Each file that's opened has a new
// `field_key`, so that Ctrl+Z can't bring in the last one's text.
data Captions {
  field_key: Text = "",
  name: Text,
  packing: Packing,
  text: Text = "",
  on_disk: Text = "",
}

// This isn't in a view, which would go away whenever one of the form's cues is half typed.
var current = Captions { name: "captions.txt", packing: Packing.plain() }

pub live text = @current.text
pub live download_name = "corrected-{@current.name}"
live has_unsaved_work = @current.text != @current.on_disk and not @current.text.is_blank()

task guard_unsaved_work {
  run while @has_unsaved_work

  await router.ask_before_leaving("Leave without downloading your captions?")
}

pub fn open_first(files: [File]) {
  if files.first() is some(file) { open(file) }
}

action open(file: File) {
  restart if running

  name = Files.name(file)
  if Files.size(file) > max_megabytes * 1_000_000 {
    toasts.show("{name} is over {max_megabytes} MB, so it wasn't opened.", kind: :error)
  } else if await Files.read_bytes(file) is some(bytes) and bytes.utf8() is some(contents) {
    replace_captions(contents, name)
  } else {
    toasts.show("{name} isn't UTF-8 text, so it wasn't opened.", kind: :error)
  }
}

action replace_captions(file: Text, name: Text) {
  overlap if running

  (unpacked, packed_as) = unpack(file)
  was_unsaved = @has_unsaved_work
  aim.keep_focus_through_new_key("captions")
  before = replace(edit @current, Captions {
    field_key: aim.new_key(),
    name,
    packing: packed_as,
    text: unpacked,
    on_disk: unpacked,
  })

  if was_unsaved and await toasts.show_with_button("Your captions were replaced.", "Undo") {
    @current = before
  }
}

pub fn download(corrected: Str) {
  Files.download(File([@current.packing.pack(corrected)], @download_name))
  @current.on_disk = @current.text
}

// This is here because only this file can tie a field to its var.
pub view Editor(flagged: [Excerpt]) {
  <CaptionField
    key={@current.field_key}
    id="captions"
    text={edit @current.text}
    flagged={flagged}
    on.input={@current.packing.forget_mixed_ends()}
  />
}
