import test_tabs { css, open_tab }

test "whatever was typed comes back from the address" (job: Job) {
  expect Job.read("{job.address()}") == job
}

test "a reload, or another browser, shows the same answer" with test_tabs {
  tab = open_tab("/")
  tab.click("Cues too close")
  tab.type("Allow a miss of", "1 frame: both cues are on cuts")
  tab.click("29.97 DF → 29.97 NDF, drop-frame mix-up")
  tab.type("Cue to convert", "02:00:05;10")
  expect tab.texts(css("output")) == ["02:00:03:04"]

  tab.reload()
  expect tab.texts(css("output")) == ["02:00:03:04"]
  expect open_tab(tab.address(), browser: "colleague").screen() == tab.screen()
}

test "a damaged address opens as much as can be read" with test_tabs {
  cues = "file_early=01000000&file_late=02000000&picture_early=01000100&picture_late=02000100"
  tab = open_tab(
    "/?{cues}&picture_rate=fps_25&file_rate=fast&tolerance=&cue=01300000&use={each("0", "-9223372036854775808", "99", "x")}"
  )
  expect tab.texts(css("output")) == ["01:30:01:00"]
}
