# Reviews

## 2027-01-08, of 0560375

I drove the built page in Chromium, with its own keys, clicks, drops and downloads.

- **The arithmetic had no fault.** A separate model agreed on 190 programs, over every pair of rates,
  with 1 to 20 segments, breaks, cuts and midnight. I compared how many rows fit (up to 111), 950
  cues, 1,140 times from the picture and 48 downloads.
- **These worked:** fast typing, a long drag on the graph, reloading, odd and broken addresses, mixed
  line endings, and a file that's all one line. 3,000 cues open in under half a second. A file of
  19 MB takes 12 s to open, and as long for each keystroke.
- I also tried mistyped cues, text that looks like cues, clicking twice, Undo and README.md's limits.

### Bugs, worst first

**1. A cue that one keystroke has spoiled is left uncorrected, without a word.** In "The evening
news", under "To a whole file", open this:

    01:10:00;00 One
    01:30Ö10;00 Two
    01:3à:30;00 Three
    1:30L20;00 Four
    1:3x:30;00 Five
    1:30:4x;00 Six

Each of lines 2 to 6 should refuse the file. README.md says that "a label that one keystroke has
spoiled" does at the start of a line, and that a file is corrected whole or not at all. Instead they
come through unchanged, with no mark or warning, and the file can be downloaded. There are two kinds:

- *The wrong character isn't ASCII.* Ö is what a German keyboard types on the US colon's key, and à
  is a French keyboard's 0 without Shift. A full-width colon, as in `01:30：10:00`, gets through too.
  `01:30L10:00` is rightly refused.
- *The hour has one digit.* The page converts `1:30:10;00` as a cue, but passes over its slips.

Further along a line, both kinds should be marked as doubtful, and aren't. Try
`01:30:10:00 01:30Ö12:00` and `1:10:00;00 1:30:1x;00`.

**2. A double-click on Remove deletes two segments, for good.** In "An episode with breaks",
double-click segment 2's Remove (150 ms between the clicks). Only segment 2 should go, since that's
the one that was pointed at. Segment 3 goes too. There's no Undo, and the address is overwritten.
The page says "One correction fits", and `01:40:00:00` gives `01:40:02;12`. After a single click it
gives `01:41:32;14`.

**3. An accented letter for a first digit gets the cue read as another hour.** In "The evening news",
open a file with the line `é1:30:10;00`, which is `21:30:10;00` with a French keyboard's 2 unshifted.
README.md says that a letter for the first digit refuses the file. It's converted as hour 1, to
`é01:30:08:06`, with no warning.

### For the owner to decide

README.md allows each of these, but they could hurt. None of the first six gives a warning.

1. **Should a cue list's durations be moved?** In "A film on European TV", the in, out and duration
   `01:30:10:00 01:30:12:00 00:00:02:00` become `01:28:57:15 01:28:59:13 00:02:25:23`. The two
   seconds are now over two minutes. README.md's limits don't mention this.
2. **Should a file's opening `00:00:00;00` be warned of in an evening program?** With both rates
   29.97 DF, enter `18:00:20;00` → `18:00:16;12` and `18:50:20;00` → `18:50:16;12`. That opening
   line becomes `23:59:56;12`, which puts the file out of order. It's taken to be six hours after
   the early cue, so the warning about the picture's zero doesn't show. A cue after a long gap is
   alike: in "The evening news", `14:10:00;00` gives `14:10:39:00`, which is 86 s late.
3. **Should a caption that's cleared on a later line be warned of at a break?** That's how SCC files
   clear them. In "An episode with breaks", one that's shown at `01:11:58:00` and cleared at
   `01:12:02:00` is held through the two-minute break. With both on one line, it's warned of.
4. **Should cues between a late cue and a cut be pointed out?** In that example, `01:29:20:00` gives
   `01:31:21;26`, though the page can't know whether it was in the scene that was cut.
5. **Should a symbol for a first digit be warned of?** With 24 → 25, enter `10:00:20:00` →
   `10:00:20:00` and `10:50:20:00` → `10:48:20:00`. In a file, `!0:30:10:00`, with Shift held on the
   1, becomes `!00:52:58:10`. The cue belongs at `10:28:58:10`.
6. **Should the last frame before a break give a cue from after it?** With 25 → 50, enter
   `01:00:00:00` and `01:05:00:00` on both sides, and a second segment at `01:10:00:00` →
   `01:12:00:00`. The time `01:09:59:49` gives `01:10:00:00`, "in segment 1". That's segment 2's
   early cue, which is shown two minutes later.
7. **Should Undo keep what was typed since?** Replace your cues or captions, type some more, and press
   Undo within its ten seconds. The newer work can't be got back. Nor does the page ask before a
   reload while edited captions are held only by that Undo.

## 2027-01-08, a second review, of 32f3e01

The code hasn't changed since the review above, so its bugs and questions stand. I drove the built
page in Chromium, and looked where that review didn't: editing the captions, Ctrl+Z, the clipboard,
the keyboard, the verdict's advice, the graph, and anything left stale by an earlier step.

- **Nothing went stale.** After each of 787 random edits, clicks and Undos, the page's text, fields
  and graph were the same as on opening its address afresh.
- **The verdict and the graph had no fault** in 1,501 drawn programs, with cues from 1 s to 11 h
  apart. Something always fitted, the advice always asked for cues farther apart than they were,
  and the line in use never jumped or doubled back.
- **These worked:** pasting text that comes with a picture, as from a spreadsheet; Copy; marks after
  non-ASCII text; editing at line 60,000; odd file names; refusing Latin-1 and UTF-16; Back from
  another page; and serving from a subfolder. An hour of MCC, with 108,000 lines, opens in under
  3 s, even with 21,600 of them marked.

### Bugs, worst first

In these files, `<CR>`, `<LF>` and `<U+…>` each stand for that one character. Open them with "Open a
file", under "To a whole file".

**1. Ctrl+Z puts the previous file's captions into the new one.** In "The evening news", open
`01:10:00;00 Old<LF>`. Click in the captions, select all and press Backspace. Open
`01:30:00;00 New<LF>`, and press Ctrl+Z once. That should bring back what was there before, or do
nothing. Instead the old captions are added to the end of the new ones, where a long file would hide
them. There's no warning, and the download is:

    01:29:58:06 New
    01:09:59:12 Old

It also happens if the old captions were cut or pasted over, or if just their last line was deleted.
The form does the like, but refuses the result. In "An episode with breaks", clear segment 2's early
cue in the file, remove that segment and press Ctrl+Z. The next segment's cue becomes
`01:30:00:0001:12:00:00`.

**2. After a stray CR or an invisible character, edits land in the wrong place.** Deleting the cut
cue that's marked can delete a good caption. In "An episode with breaks", open:

    01:10:00:00 One<CR>more<CR><LF>
    01:20:00:00 Two<CR><LF>
    01:29:45:00 Cut<CR><LF>
    01:40:00:00 Four<CR><LF>

The page marks line 3, and says "Delete 1 cut cue". Triple-click that line, and press Delete. "Cut"
should go, as it does without the first `<CR>`. Instead "Two" goes, and the same complaint stays.
Delete line 3 again, and the file downloads without "Two", and with no warning.

Within a line, a direction mark does the same, and so does the byte-order mark that's left by joining
two files. In "The evening news", open `<U+200E>01:20:00;00 01:20:02;45 Two, and more`. Click just
after `45`, press Backspace twice and type `15`. That should mend the cue. The line becomes
`01:20:00;00 01:20:02;45 Tw15 and more`.

**3. Among mixed line endings, a mistyped cue after a CR doesn't refuse its file.** In "The evening
news", open `01:10:00;00 "One<LF>more"<CR>01:20:00 Two<CR>01:30:00;00 Three<CR>`, a cue list with CR
endings and a caption of two lines. README.md says that `01:20:00` at the start of a line refuses the
file, and it does with a space for the `<LF>`. Here it only gets the warning for doubtful times, and
the file downloads with that cue uncorrected. With segments, such a file is also warned of for a line
that spans them, when none does.

### For the owner to decide

README.md allows each of these, but they could hurt.

1. **Should the opening example's rate count as one that you chose?** The page opens with the picture
   at 29.97 NDF. Type drop-frame cues over the example's: `01:00:48;02` → `01:00:50;02` and
   `01:58:10;27` → `01:58:12;27`. It says "One correction fits" and "Both run at 29.97 NDF", with no
   word about the semicolons. `01:30:58;00` gives `01:31:00:00`, which that picture skips. With the
   picture at 29.97 DF, it gives `01:31:00;02`.
2. **Should a file that doesn't look like the row's rate be warned of?** In "The evening news",
   `01:50:00;00` downloads as `01:49:57:00`. Open that download, and it's corrected again, to
   `01:49:54:00`, though it has colons and the row is drop-frame. And in "A film on European TV", a
   sound file at 29.97 is told to "Mend 1,998 timecodes first", when it's the rate that doesn't match.
3. **Should a cue with other separators refuse its file?** After a good line, lines that start with
   `01-30-10-00`, `01 31 10 00`, `1.32.10.00` or `1331000` are downloaded unchanged, with no mark or
   warning. `01.30.10.00` and `01301000` do refuse it.
4. **Should the row that you chose outlast a change to the form?** In "Cues too close", choose No. 3,
   and the cue gives `01:45:08:25`. Change the allowance and change it back. No. 1 is now in use, and
   the cue gives `01:45:11:17`. The warning above the answer does name the new row.
5. **Should Tab change the captions?** In that field it types two spaces, which go into the download,
   where an SCC line needs a tab. Escape and then Tab leaves the field, but the page doesn't say so.
6. **Should dropping two files say that only the first was opened?** The second is ignored.
