import test_tabs { css, open_tab }

with test_tabs

test "the page opens on a worked example" {
  tab = open_tab("/")
  expect tab.texts(css("[aria-pressed=true]")) == ["The evening news"]
  expect tab.texts(css("output")) == ["01:30:58:06"]
}

test "each example gets the verdict that it's there to show" {
  tab = open_tab("/")
  tab.click("A film on European TV")
  expect tab.is_visible("One correction fits") and tab.has_text(css(".headline"), "sped up")
  tab.click("Cues too close")
  expect tab.is_visible("Too close to call")
  tab.click("A recut episode")
  expect tab.is_visible("Nothing fits")
  tab.click("An episode with breaks")
  expect tab.is_visible("One correction fits") and tab.count(css(".segment")) == 3
  expect not tab.is_visible("Undo")
}

test "cues that were typed can be brought back after an example replaces them" {
  tab = open_tab("/")
  tab.click("Enter your own cues")
  expect tab.is_visible("Please stand by") and tab.is_focused("Early cue in the file")

  tab.type("Early cue in the file", "10:00:07:1")
  tab.click("Cues too close")
  tab.click("A recut episode")
  tab.click("Undo")
  expect tab.value("Early cue in the file") == "10:00:07:1"
  expect tab.value("Late cue in the file") == ""
}
