import test_tabs { BrowserTab, css, open_tab }

// `labels` are the early cue in the file and in the picture, and then the late one.
pub fn enter(tab: BrowserTab, labels: Str, picture_rate: Str) {
  words = labels.split(' ').list()
  tab.type("Frame rate of the picture", picture_rate)
  tab.type("Early cue in the file", words[0])
  tab.type("Early cue in the picture", words[1])
  tab.type("Late cue in the file", words[2])
  tab.type("Late cue in the picture", words[3])
}

// Each segment's labels are as for `enter`, though it may have no late cue.
pub fn enter_segments(tab: BrowserTab, segments: [Str], picture_rate: Str) {
  tab.click("Enter your own cues")
  tab.type("Frame rate of the picture", picture_rate)
  tab.click("Add a segment after a break or a cut")
  for number in 2..segments.size { tab.click("Add a segment after segment {number}") }
  for i, labels in segments { enter_segment(tab, i + 1, labels) }
}

pub fn enter_segment(tab: BrowserTab, number: Int, labels: Str) {
  for i, label in labels.split(' ').list() {
    (cue, side) =
      (if i < 2 { "Early" } else { "Late" }, if i % 2 == 0 { "file" } else { "picture" })
    tab.type("{cue} cue of segment {number} in the {side}", label)
  }
}

// Returns the answer under "To any cue".
pub fn converted(tab: BrowserTab, cue: Str) -> Text {
  tab.type("Cue to convert", cue)
  [answer] = tab.texts(css("output")) else panic("there should be one answer")
  answer
}

pub fn press_each(tab: BrowserTab, keys: Str) {
  for key in keys.words() { tab.press(key) }
}

pub fn open_episode() -> BrowserTab {
  tab = open_tab("/")
  tab.click("An episode with breaks")
  tab
}

// Opens the page on the evening news, with these captions under "To a whole file".
pub fn with_file(contents: Str) -> BrowserTab {
  tab = open_tab("/")
  tab.click("To a whole file")
  open_file(tab, contents)
  tab
}

pub fn open_file(tab: BrowserTab, contents: [u8], name: Str = "news.scc") {
  tab.add_file(name, "text/plain", contents)
  tab.drop_files(css(".whole-file"), [name])
}

pub fn caption_marks() -> Text { css(".whole-file [class*=mark]") }

pub fn marked(tab: BrowserTab) -> List<Text> { tab.texts(caption_marks()) }

// Presses Download, and returns what that saves.
pub fn downloaded(tab: BrowserTab) -> Text {
  tab.click("Download")
  tab.downloads().last()?.text() else panic("nothing was downloaded")
}
