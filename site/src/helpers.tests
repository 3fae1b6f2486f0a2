import test_tabs { BrowserTab }

// `labels` are the early cue in the file and in the picture, and then the late one.
pub fn enter(tab: BrowserTab, labels: Str, picture_rate: Str) {
  words = labels.split(' ').list()
  tab.type("Frame rate of the picture", picture_rate)
  tab.type("Early cue in the file", words[0])
  tab.type("Early cue in the picture", words[1])
  tab.type("Late cue in the file", words[2])
  tab.type("Late cue in the picture", words[3])
}
