import test_tabs { css, open_tab }
import ../helpers { downloaded, open_file, with_file }

with test_tabs

test "a dropped file is downloaded with its timecodes corrected" {
  tab = with_file("01:00:48;02\t9420\r\n\r\n01:58:10;27\t942c\r\n")
  expect tab.has_text(css(".tally"), "2 timecodes, now at 29.97 NDF.")

  expect downloaded(tab) == "01:00:48:02\t9420\r\n\r\n01:58:07:11\t942c\r\n"
  expect tab.downloads()[0].name == "corrected-news.scc"
}

test "only the first of two files is opened, and one that's over 20 MB doesn't replace it" {
  set_time_limit(120s)
  tab = open_tab("/")
  tab.click("To a whole file")
  tab.add_file("a.txt", "text/plain", "01:10:00;00 One")
  tab.add_file("b.txt", "text/plain", "01:20:00;00 Two")
  tab.drop_files(css(".whole-file"), ["a.txt", "b.txt"])
  open_file(tab, List.filled(20_000_001, u8(0)), name: "film.mov")
  expect tab.is_visible("film.mov is over 20 MB, so it wasn't opened.")
  expect downloaded(tab) == "01:09:59:12 One" and tab.downloads()[0].name == "corrected-a.txt"
}

test "a file of the wrong kind is turned away with a reason" {
  tab = open_tab("/")
  tab.click("To a whole file")
  tab.type("Caption file", "00:00:01,500 --> 00:00:03,000")
  expect tab.has_text(css(".whole-file"), "There are no HH:MM:SS:FF timecodes here.")

  open_file(tab, [0xff, 0xfe, 0x80], name: "film.stl")
  expect tab.is_visible("film.stl isn't UTF-8 text, so it wasn't opened.")
  expect tab.value("Caption file") == "00:00:01,500 --> 00:00:03,000"
}

test "the file outlasts a half-typed cue, and follows the explanation in use" {
  tab = open_tab("/")
  tab.click("To a whole file")
  tab.type("Caption file", "01:58:10;27 Good night.")
  tab.type("Late cue in the picture", "01:58:07:1")
  tab.type("Late cue in the picture", "01:58:07:12")
  tab.click("30 → 29.97 NDF, same speed")
  expect tab.count(css(".converter .caveat")) == 1
  expect downloaded(tab) == "01:58:07:14 Good night."
}

test "a Windows file that's mended in the page is still a Windows file" {
  tab = with_file("\u{feff}01:00:48;02 Café\r\n01:58:10;2 Two\r\n")
  tab.type("Caption file", "01:00:48;02 Café\n01:58:10;27 Two\n")
  tab.click("Download")
  expect tab.downloads()[0].body == "\u{feff}01:00:48:02 Café\r\n01:58:07:11 Two\r\n".bytes
}

test "however a file is saved, its slips are found by line, and only its timecodes change" {
  set_time_limit(120s)
  (mark, line_end) = (each("", "\u{feff}"), each("\n", "\r\n", "\r"))
  tab = with_file("{mark}01:00:48 é\n\n01:58:10 ♪\n01:00:48;02".replace("\n", line_end))
  expect tab.texts(css(".complaint")).map(it => "{it.cut('.').0}")
    == ["Line 1, 01:00:48", "Line 3, 01:58:10"]

  tab.type("Caption file", "01:00:48;02 é\n\n01:58:10;27 ♪\n01:00:48;02")
  tab.click("Download")
  expected = "{mark}01:00:48:02 é\n\n01:58:07:11 ♪\n01:00:48:02".replace("\n", line_end)
  expect tab.downloads()[0].body == expected.bytes
}

test "mixed endings become LF after any kind of edit" {
  (key, added) = each(("x", "x"), ("enter", "\n"), ("tab", "  "))
  tab = with_file("\u{feff}01:00:48;02 One\r\nTwo\rThree ")
  tab.press_in("Caption file", "ctrl+end")
  tab.press(key)
  expect downloaded(tab) == "\u{feff}01:00:48:02 One\nTwo\nThree {added}"
}

test "captions that were typed can be brought back after a file replaces them" {
  tab = with_file("01:00:48;02 One\r\n")
  tab.type("Caption file", "01:00:48;02 Mended\n")
  open_file(tab, "01:58:10;27 Other\n", name: "other.txt")
  tab.click("Undo")
  expect downloaded(tab) == "01:00:48:02 Mended\r\n"
  expect tab.downloads()[0].name == "corrected-news.scc"
}

type Stage = opened | edited | downloaded | edited_again | emptied
type Loss = reload | leave | drop

test "each way of losing the captions is guarded, just when they have work that's nowhere else" {
  set_time_limit(120s)
  (stage, loss) = (each(Stage.all), each(Loss.all))
  tab = with_file("01:00:48;02 One\r\n")
  if stage != :opened { tab.type("Caption file", "01:00:48;02 Two") }
  if stage is :downloaded | :edited_again { tab.click("Download") }
  if stage == :edited_again { tab.type("Caption file", "01:00:48;02 Three") }
  if stage == :emptied { tab.type("Caption file", "") }

  // The captions are still there to lose while they're out of sight.
  if loss != :drop { tab.click("To any cue") }
  match loss {
    :reload => tab.reload()
    :leave => tab.visit("/?use=2")
    :drop => tab.drop_files(css(".whole-file"), ["news.scc"])
  }

  is_guarded = tab.browser_messages() == ["Leave site?"] or tab.is_visible("Undo")
  expect is_guarded == (stage is :edited | :edited_again)
}
