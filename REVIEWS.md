# Reviews

## 2027-01-08, of 0560375

I drove the built page in Chromium, with its own keys, clicks, drops and downloads.

- **The arithmetic had no fault.** A separate model agreed on 190 programs, over every pair of rates,
  with 1 to 20 segments, breaks, cuts and midnight. I compared how many rows fit (up to 111), 950
  cues, 1,140 times from the picture and 48 downloads.
- **These worked:** fast typing, a long drag on the graph, reloading, odd and broken addresses, mixed
  line endings, and a file that's all one line. 3,000 cues open in under half a second. A file of
  19 MB takes 12 s to open, and as long for each keystroke.
- I also tried mistyped cues, text that looks like cues, clicking twice, Undo and README.md's limits.

### Bugs, worst first

**1. A cue that one keystroke has spoiled is left uncorrected, without a word.** In "The evening
news", under "To a whole file", open this:

    01:10:00;00 One
    01:30Ö10;00 Two
    01:3à:30;00 Three
    1:30L20;00 Four
    1:3x:30;00 Five
    1:30:4x;00 Six

Each of lines 2 to 6 should refuse the file. README.md says that "a label that one keystroke has
spoiled" does at the start of a line, and that a file is corrected whole or not at all. Instead they
come through unchanged, with no mark or warning, and the file can be downloaded. There are two kinds:

- *The wrong character isn't ASCII.* Ö is what a German keyboard types on the US colon's key, and à
  is a French keyboard's 0 without Shift. A full-width colon, as in `01:30：10:00`, gets through too.
  `01:30L10:00` is rightly refused.
- *The hour has one digit.* The page converts `1:30:10;00` as a cue, but passes over its slips.

Further along a line, both kinds should be marked as doubtful, and aren't. Try
`01:30:10:00 01:30Ö12:00` and `1:10:00;00 1:30:1x;00`.

**2. A double-click on Remove deletes two segments, for good.** In "An episode with breaks",
double-click segment 2's Remove (150 ms between the clicks). Only segment 2 should go, since that's
the one that was pointed at. Segment 3 goes too. There's no Undo, and the address is overwritten.
The page says "One correction fits", and `01:40:00:00` gives `01:40:02;12`. After a single click it
gives `01:41:32;14`.

**3. An accented letter for a first digit gets the cue read as another hour.** In "The evening news",
open a file with the line `é1:30:10;00`, which is `21:30:10;00` with a French keyboard's 2 unshifted.
README.md says that a letter for the first digit refuses the file. It's converted as hour 1, to
`é01:30:08:06`, with no warning.

### For the owner to decide

README.md allows each of these, but they could hurt. None of the first six gives a warning.

1. **Should a cue list's durations be moved?** In "A film on European TV", the in, out and duration
   `01:30:10:00 01:30:12:00 00:00:02:00` become `01:28:57:15 01:28:59:13 00:02:25:23`. The two
   seconds are now over two minutes. README.md's limits don't mention this.
2. **Should a file's opening `00:00:00;00` be warned of in an evening program?** With both rates
   29.97 DF, enter `18:00:20;00` → `18:00:16;12` and `18:50:20;00` → `18:50:16;12`. That opening
   line becomes `23:59:56;12`, which puts the file out of order. It's taken to be six hours after
   the early cue, so the warning about the picture's zero doesn't show. A cue after a long gap is
   alike: in "The evening news", `14:10:00;00` gives `14:10:39:00`, which is 86 s late.
3. **Should a caption that's cleared on a later line be warned of at a break?** That's how SCC files
   clear them. In "An episode with breaks", one that's shown at `01:11:58:00` and cleared at
   `01:12:02:00` is held through the two-minute break. With both on one line, it's warned of.
4. **Should cues between a late cue and a cut be pointed out?** In that example, `01:29:20:00` gives
   `01:31:21;26`, though the page can't know whether it was in the scene that was cut.
5. **Should a symbol for a first digit be warned of?** With 24 → 25, enter `10:00:20:00` →
   `10:00:20:00` and `10:50:20:00` → `10:48:20:00`. In a file, `!0:30:10:00`, with Shift held on the
   1, becomes `!00:52:58:10`. The cue belongs at `10:28:58:10`.
6. **Should the last frame before a break give a cue from after it?** With 25 → 50, enter
   `01:00:00:00` and `01:05:00:00` on both sides, and a second segment at `01:10:00:00` →
   `01:12:00:00`. The time `01:09:59:49` gives `01:10:00:00`, "in segment 1". That's segment 2's
   early cue, which is shown two minutes later.
7. **Should Undo keep what was typed since?** Replace your cues or captions, type some more, and press
   Undo within its ten seconds. The newer work can't be got back. Nor does the page ask before a
   reload while edited captions are held only by that Undo.
