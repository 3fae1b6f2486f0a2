import test_tabs { css, open_blank_tab, open_tab }
import ./helpers { enter }

with test_tabs

test "the page fits a phone, and a tap on the graph moves the cue" {
  tab = open_blank_tab()
  tab.add_touch_screen()
  tab.resize(360, 740)
  tab.visit("/")
  expect not tab.overflows_horizontally(css("html"))

  tab.tap(css(".plot"))
  expect tab.value("Cue to convert").starts_with("01:30:")
  tab.click("To a whole file")
  expect not tab.overflows_horizontally(css("html"))
  tab.click("An episode with breaks")
  expect not tab.overflows_horizontally(css("html"))
  tab.click("From the picture")
  tab.type("Time in the picture", "01:13:00;02")
  expect not tab.overflows_horizontally(css("html"))
}

test "cues that are one frame apart, or almost twelve hours, get an answer and a graph" {
  tab = open_tab("/")
  late = each("00:00:00;00", "11:59:58;29")
  enter(tab, "23:59:59;29 23:59:59;29 {late} {late}", "Not sure: try them all")
  expect tab.texts(css(".name"))[0] == "No. 1 29.97 DF → 29.97 DF, a plain offset"
  expect tab.texts(css(".figure")) == ["on time", "none", "on time"]
  expect tab.count(css("polyline.chosen")) == 1
}

test "random use never breaks the page" {
  set_time_limit(120s)
  open_tab("/").run_random_steps(60)
}
