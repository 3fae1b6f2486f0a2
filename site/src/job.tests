import test_tabs { css, open_tab }

test "whatever was typed comes back from the address" (job: Job) {
  expect Job.read("{job.address()}") == job
}

test "a reload, or another browser, shows the same answer" with test_tabs {
  tab = open_tab("/")
  tab.click("Cues too close")
  tab.type("Allow a miss of", "1 frame: both cues are on cuts")
  tab.click("29.97 DF → 29.97 NDF, drop-frame mix-up")
  tab.type("Cue to convert", "02:00:05;10")
  expect tab.texts(css("output")) == ["02:00:03:04"]

  tab.reload()
  expect tab.texts(css("output")) == ["02:00:03:04"]
  expect open_tab(tab.address(), browser: "colleague").screen() == tab.screen()
}

test "a damaged address opens as much as can be read" with test_tabs {
  cues = "file_early=01000000&file_late=02000000&picture_early=01000100&picture_late=02000100"
  tab = open_tab(
    "/?{cues}&picture_rate=fps_25&file_rate=fast&tolerance=&cue=01300000&use={each("0", "-9223372036854775808", "99", "x")}"
  )
  expect tab.texts(css("output")) == ["01:30:01:00"]
}

test "an address from before there were segments opens, and is written, as it was" {
  address = "?file_early=01000000&file_late=02000000&file_rate=fps_24&picture_early=01000100&picture_late=02000100&picture_rate=fps_25&tolerance=fair&cue=01300000&use=2"
  only = TypedSegment {
    file: Pair { early: "01000000", late: "02000000" },
    picture: Pair { early: "01000100", late: "02000100" },
  }

  sheet = Sheet { segments: [only], file_rate: :fps_24, picture_rate: :fps_25, tolerance: :fair }
  expect Job.read(address) == Job { sheet, cue: "01300000", place: 2 }
  expect "{Job.read(address).address()}" == address
}

test "a segment that's lost from an address comes back blank, and there are 20 at most" {
  segments = Job.read("?file_early=1&picture_late_20=2&file_early_21=3").sheet.segments
  expect segments.size == 20 and segments[1] == TypedSegment {} and segments[19].picture.late == "2"
}

test "a time from the picture is kept apart from the cue to convert" {
  job = Job.read("?file_early=01000000&cue=01300000&time=01400000")
  expect (job.cue, job.time) == ("01300000", "01400000")
  expect "{job.address()}".ends_with("&cue=01300000&time=01400000&use=1")
}
