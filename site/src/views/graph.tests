import test_tabs { BrowserTab, css, open_tab }
import ../helpers { enter, enter_segments, open_episode }

with test_tabs

const sped_up = "01:00:00:00 10:00:00:00 02:40:00:00 11:36:00:00"

fn chosen_line(tab: BrowserTab) -> List<Text> {
  points = tab.attribute(css("polyline.chosen"), "points") else panic("there's no line")
  points.split(' ').list().map(point => "{point}")
}

// Captions timed at 24 lose 144 s an hour at 25. The axis leaves 36 s spare at each end.
test "the line runs through both cues, without the offset" {
  tab = open_tab("/")
  enter(tab, sped_up, "25")
  tab.type("Frame rate of the file", "24")
  expect tab.texts(css(".minute")) == ["0", "20", "40", "60", "80", "100", "120"]
  expect tab.texts(css(".level")) == ["0", "+100 s", "+200 s", "+300 s"]
  expect tab.attribute(css(".level.zero"), "style") == "top: 90%;"

  line = chosen_line(tab)
  expect [line[0], line[200], line[240]] == ["0.00,90.00", "83.33,23.33", "100.00,10.00"]

  dot = tab.attribute(css(".late-cue"), "style") else ""
  expect dot.contains("left: 83.33") and dot.contains("top: 23.33")
  expect tab.texts(css(".tag")) == ["No. 1", "No. 2"]

  tab.click("24 → 25, same speed")
  expect chosen_line(tab)[240] == "100.00,90.00"
  expect tab.attribute(css(".late-cue"), "style") == dot
}

test "every explanation that fits has a line" {
  tab = open_tab("/")
  enter(tab, "01:00:05:10 01:00:06:22 01:00:35:12 01:00:36:24", "29.97 NDF")
  expect tab.count(css("polyline.chosen")) == 1 and tab.count(css("polyline.fitting")) == 9
  expect tab.texts(css(".tag")) == ["No. 1 and 2 more", "No. 2 and 6 more"]
}

test "captions that run early are drawn below zero" {
  tab = open_tab("/")
  enter(tab, "01:00:00:00 01:00:00;00 01:50:00:27 01:50:03;27", "29.97 DF")
  expect tab.texts(css(".level")) == ["−4 s", "−3 s", "−2 s", "−1 s", "0"]
}

test "a drag moves the cue, and stops at the edge and when it's let go" {
  tab = open_tab("/")
  enter(tab, sped_up, "25")
  tab.point_at(css(".plot"), 100.0, 50.0)
  tab.pointer_down()
  tab.point_at(css(".plot"), -20.0, 50.0)
  tab.pointer_up()
  tab.point_at(css(".plot"), 200.0, 50.0)
  expect tab.value("Cue to convert") == "01:00:00:00"
  expect tab.texts(css(".readout")) == ["01:00:00:00 → 10:00:00:00"]

  tab.type("Cue to convert", "01:30:00:00")
  expect tab.attribute(css(".playhead"), "style") == "left: 25%;"
  tab.type("Cue to convert", "00:59:00:00")
  expect tab.count(css(".playhead")) == 0
}

test "selecting the formula doesn't change the cue, if the pointer strays onto the graph" {
  tab = open_tab("/")
  tab.point_at(css(".formula"), 5.0, 5.0)
  tab.pointer_down()
  tab.point_at(css(".plot"), 100.0, 20.0)
  tab.pointer_up()
  expect tab.value("Cue to convert") == "01:31:00;02"
}

test "a drag moves the cue just when it begins on the graph, whatever came before" {
  set_time_limit(120s)
  tab = open_tab("/")
  for start in [".formula", ".plot", ".headline", ".plot", ".plot", ".graph figcaption"] {
    tab.type("Cue to convert", "01310002")
    tab.point_at(css(start), 5.0, 5.0)
    tab.pointer_down()
    tab.point_at(css(".plot"), 100.0, 20.0)
    tab.point_at(css(".plot"), -20.0, 20.0)
    tab.pointer_up()
    expect (start, tab.value("Cue to convert") != "01310002") == (start, start == ".plot")
  }
}

// The break makes the captions 60 s early, and the cut leaves them 20 s late. The axis has 10 s
// spare at each end.
test "the line steps at each new segment, and every cue has a dot" {
  tab = open_tab("/")
  enter_segments(
    tab,
    [
      "01:00:00:00 01:00:00:00",
      "01:15:00:00 01:16:00:00 01:30:00:00 01:31:00:00",
      "01:45:00:00 01:44:40:00",
    ],
    "25",
  )
  tab.type("Frame rate of the file", "25")
  line = chosen_line(tab).join(" ")
  expect line.contains("25.00,30.00 25.00,90.00") and line.contains("75.00,90.00 75.00,10.00")
  expect tab.texts(css(".early-cue")) == ["1", "2", "3"]
  expect tab.attribute(css(".early-cue", text: "3"), "style") == "left: 75%; top: 10%;"
  expect tab.attribute(css(".late-cue"), "style") == "left: 50%; top: 90%;"
}

test "the graph says when the cue that's being converted was cut" {
  tab = open_episode()
  tab.type("Cue to convert", "01:29:45:00")
  expect tab.texts(css(".readout")) == ["01:29:45:00 → cut"]
}
