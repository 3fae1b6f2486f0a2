import test_tabs { css, open_blank_tab, open_tab }
import ./helpers { downloaded, enter }

with test_tabs

test "the example in README.md runs as it's shown" {
  tab = open_tab("/")
  tab.click("Enter your own cues")
  enter(tab, "10:00:00:00 01:00:00;00 10:48:00:00 01:50:03;00", "29.97 DF")
  tab.type("Frame rate of the file", "25")
  expect tab.is_visible("The program was slowed down 4.1% on its way from 25 to 29.97 DF.")

  tab.click("To a whole file")
  tab.paste(
    "Caption file",
    "10:00:00:00 Good evening.\n10:24:00:00 We're halfway there.\n10:48:00:00 Good night.",
  )
  expect downloaded(tab)
    == "01:00:00;00 Good evening.\n01:25:01;16 We're halfway there.\n01:50:03;00 Good night."
  expect tab.downloads()[0].name == "corrected-captions.txt"
}

test "the page fits a phone, and a tap on the graph moves the cue" {
  tab = open_blank_tab()
  tab.add_touch_screen()
  tab.resize(360, 740)
  tab.visit("/")
  expect not tab.overflows_horizontally(css("html"))

  tab.tap(css(".plot"))
  expect tab.value("Cue to convert").starts_with("01:30:")
  tab.click("To a whole file")
  expect not tab.overflows_horizontally(css("html"))
  tab.click("An episode with breaks")
  expect not tab.overflows_horizontally(css("html"))
  tab.click("From the picture")
  tab.type("Time in the picture", "01:13:00;02")
  expect not tab.overflows_horizontally(css("html"))
}

test "cues that are one frame apart, or almost twelve hours, get an answer and a graph" {
  tab = open_tab("/")
  late = each("00:00:00;00", "11:59:58;29")
  enter(tab, "23:59:59;29 23:59:59;29 {late} {late}", "Not sure: try them all")
  expect tab.texts(css(".name"))[0] == "No. 1 29.97 DF → 29.97 DF, a plain offset"
  expect tab.texts(css(".figure")) == ["on time", "none", "on time"]
  expect tab.count(css("polyline.chosen")) == 1
}

test "random use never breaks the page" {
  set_time_limit(120s)
  open_tab("/").run_random_steps(60)
}
