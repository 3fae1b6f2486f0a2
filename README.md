# Why the Captions Drift

This page is for captions that start on time and are seconds out by the end of a program. You tell
it where two captions are in the caption file, and where they belong in the picture. It works out
what went wrong, and corrects the whole file. It runs in the browser, with no server, and your file
never leaves the browser.

## Start the page

You need Stet, and Node 22.15 or later. Run this in the project's folder, and then open
http://127.0.0.1:8080.

    stet run --watch

Stet's pages are experimental, and this one has only been tried in Chromium.

## Three words to know

- A **label** is the name of one frame, in hours, minutes, seconds and frames, such as
  `01:00:48:02`. It's also called a timecode.
- A **cue** is a moment when a caption appears or goes. It has one label in the file, and if the
  captions have drifted, it belongs at another label in the picture.
- **Drop-frame** (DF) is a way of labeling frames at 29.97 or 59.94 frames a second. To keep pace
  with the clock, it skips a few labels in nine minutes of every ten, though it never leaves out a
  frame. It's usually written with a semicolon, as in `01:00:48;02`. Non-drop (NDF) skips nothing.

## Correct your first file

Say that some captions were timed at 25 frames a second, and the program is now going out at 29.97
DF. You've found one cue near its start, and one near its end.

1. Press "Enter your own cues", and fill in the form like this.

   | | In the file | In the picture |
   |-|-|-|
   | Early cue | `10:00:00:00` | `01:00:00;00` |
   | Late cue | `10:48:00:00` | `01:50:03;00` |
   | Frame rate | 25 | 29.97 DF |

2. Read the verdict, which says "The program was slowed down 4.1% on its way from 25 to 29.97 DF."
3. Under "Apply the correction", choose "To a whole file", and paste in these three lines.

       10:00:00:00 Good evening.
       10:24:00:00 We're halfway there.
       10:48:00:00 Good night.

4. Press "Download". The browser saves corrected-captions.txt, which has these lines.

       01:00:00;00 Good evening.
       01:25:01;16 We're halfway there.
       01:50:03;00 Good night.

For your own program, you can open or drop an SCC file or a cue list in place of pasting it.

## What else it does

- If you don't know a frame rate, leave it at "Not sure", and the page tries them all. It graphs the
  drift and ranks the explanations. The *row in use* is the best one, unless you choose another.
- If breaks were added or scenes were cut, add a *segment* for each part that follows one. Its early
  cue is the first one after the break or the cut.
- "To any cue" converts a single cue, and shows the working.
- "From the picture" takes a time in the picture, such as one from a note, and finds it in the file.
- The form, the cue to convert and that time are kept in the page's address, so you can reload the
  page or send it on. A caption file isn't kept.

## Its rules

### Rates and labels

- **Rates are exact fractions.** They're 23.976, 24, 25, 29.97, 30, 50, 59.94 and 60, with 29.97 and
  59.94 in both drop-frame and non-drop. A conversion rounds once, to the nearest frame.
- **Every valid label converts to a whole frame and back unchanged.** You can type one as
  `01:00:48:02`, `01:00:48;02` or `01004802`.
- **A label has to exist at its rate, so one that drop-frame skips is refused.** Each *side*, the
  file and the picture, has its own rate. A cue to convert, or one in a file, goes by the file's
  rate in the row in use, and a time from the picture goes by that row's picture rate. In the list
  of where each explanation would put a cue, each row goes by its own.
- **A rate that you chose overrules a semicolon, but a guessed rate doesn't.** While a side's rate
  is "Not sure", a skipped label with a semicolon is refused, whichever row is in use. Without a
  semicolon, such a label in the form only rules out the drop-frame rates.
  - In a minute where drop-frame skips, frames 00 and 01 of the first second always count.
  - Frames 02 and 03, which only 59.94 skips, count in the form if another of that side's cues has a
    frame of 30 or more. Elsewhere they count if the row's rate for that side is 59.94 or 60.
  - As a time from the picture, an early cue is always accepted as the form has it.

### The form and the ranking

- **A program has from 1 to 20 segments,** which share the rates and the miss that you allow. Each
  has an early cue, and at least one has a late cue. A missing early cue or half a late cue holds up
  the diagnosis. On each side, every cue comes after the one before it, and less than 12 hours after
  the first. All of a side's labels count in ruling out rates, and for punctuation. Segments are
  only named where there are several.
- **All the explanations that fit are shown.** An explanation is a rate for each side, with the
  program either at its old speed, or sped up or slowed down to suit the new rate. It covers the
  whole program, is lined up at each segment's early cue, and fits if it misses no late cue by more
  than you allow. Its row shows and scores its largest miss, the earliest segment's on a tie. Those
  that call for the very same correction share a row, since no cue could tell them apart.
- **The miss that you allow is in the coarser side's frames.** A correction's *ratio* is how many of
  the picture's frames go by in one of the file's. Where that's above 1, the allowance is multiplied
  by it, and rounded to the nearest picture frame, halves up. A row that fits only by that larger
  allowance says so. Misses are shown and scored in picture frames.
- **Those that fit rank first.** After that, each frame missed and each assumption counts one
  against an explanation. That weighting is a judgment, so each row lists its assumptions. Colons
  count against drop-frame, a semicolon against non-drop, and bare digits against neither.
- **When several fit,** the verdict is "Too close to call" if cues farther apart would help, and
  says how far. It goes by the segment whose cues are farthest apart in the file. If they all drift
  at the same pace, it's "The cues can't settle the rates".
- **What was added or cut before a segment** is how far its early cue is in the picture from where
  the previous segment would put it.

### Converting a cue

- **A cue belongs to the last segment whose early cue is at or before it** in the file, or else to
  the first, and is measured from that early cue. Each early cue lands exactly, and two cues that
  get answers never swap places, even in different segments. Where the picture has fewer frames than
  the file, neighboring frames can land on the same one.
- **A cue that would land after the next segment's early cue was cut,** and gets no answer.
- **Timecode goes round at midnight.** Every cue is taken to be within 12 hours of the first early
  cue.
- **A cue that lands before the picture's zero is warned of.** That's one before the first early
  cue, with midnight between the two in the picture and not in the file. It keeps its answer, on the
  day before.

### Finding a time from the picture

- **A time from the picture gives the file's label that belongs there,** by the row in use. It's
  taken to be within 12 hours of the first early cue in the picture. It's measured from the last
  early cue that's at or before it there, or else from the first, and the answer names that segment.
  It's rounded once, to the nearest frame of the file, and a half goes to the later frame. Each
  early cue gives exactly its label in the file, and an answer is always a label that the file's
  rate has. The time and the cue to convert never change each other. An example, or "Enter your own
  cues", clears the time.
- **A time in an added break gets no answer,** since any label for it would be shown after the
  break. If 3,600 frames were added before a segment, those are the 3,600 just before its early cue.
  The first of them still gets an answer if the file's last frame before the break lands on it.

### Correcting a file

- **A file is corrected whole or not at all,** and each of its cues lands where it would alone. Only
  its HH:MM:SS:FF timecodes change, so SRT and WebVTT times aren't converted.
- **A file is refused** if it has a label that doesn't exist, a mistyped cue or a cut cue, and those
  are counted, marked and listed. It's also refused if, from one cue to the next, it runs past the
  point that's 12 hours from the first early cue, unless there's one segment and nothing drifts.
- **A file gets a warning, and can still be downloaded,** if it has a doubtful time, a cue that
  lands before the picture's zero, or a line with cues in different segments, which would hold a
  caption through a break. Those are counted, marked and listed too.
- **A mistyped cue refuses its file, unless it may be dialogue.**
  - Anywhere in a line, four or more numbers that are joined by marks (colons or semicolons) refuse
    the file if they aren't a valid label.
  - So does a *near miss*. That's seven or more digits with two or more marks, run together with any
    of `. , O o I l`, such as `01:30:10.00`, `01:30:1000` or an SRT time among timecodes.
  - So does a letter of any alphabet, or a digit of another script, for a label's first digit, as in
    `l0:30:10:00` or `é:30:10:00`.
  - Other slips are *doubtful*. They include `01:30:10`, `01301000`, `01.30.10.00`, and a label that
    one keystroke has spoiled, even `10:30-11:45`. That holds whatever the character, and whether
    the hour has one digit or two. They refuse the file at the start of a line, where only spaces,
    tabs and invisible characters may come first. Further along they may be dialogue, so they're
    left as they are, with a warning.
- **A duration follows its in and out.** If a line has just three timecodes, and the third, counted
  from `00:00:00:00`, is exactly the frames from the first on to the second, through midnight if
  need be, it's a duration. It becomes the frames between their corrected labels, counted the same
  way at the picture's rate. It isn't a cue, so it's never cut or warned of, and doesn't count
  toward the 12-hour point. But a timecode straight after `dur="` refuses its file, as a duration
  that can't be corrected, even if it's the third of three.

### Opening, editing and downloading

- **A file has to be UTF-8 text of 20 MB at most.** If you drop several, only the first is opened.
- **A CR, an LF and a CRLF each end a line,** however they're mixed. The download has the line
  endings and any byte-order mark of the last file that was opened, though mixed endings become LF
  if you edit it.
- **Edits that you haven't downloaded are guarded.** The page asks before you leave, and offers Undo
  when another file replaces them.
- **An edit happens just where the page shows it.** An invisible character, such as a direction
  mark, is outlined in red, takes only the room that it really has, and stays in the download.
- **Ctrl+Z only undoes edits of the file or the segment that has the focus.** It goes back as far as
  the last edit of anything else. Opening a file starts its edits afresh, and an example starts all
  the segments'. So does Remove, for the segment before, where it leaves the focus.
- **A double-click on Remove takes just one segment.** Another click there counts after half a
  second.

## Its limits

### What can spoil a download with no warning

- **Some slips leave what looks like a sound file.** A wrong digit may make another valid label. A
  symbol or a space in a two-digit hour, as in `!0:30:10:00` or `1,0:30:10:00`, can't be told from a
  separator before `0:30:10:00`. A cue that Enter has split, as `01:30` and `10:00`, is two lines.
- **A cue with other separators, such as `01-30-10-00`, is left as it is.**
- **A duration that the rules don't recognize is moved as if it were a cue.** That goes for one
  that's a frame out, comes before its out, has no out, or shares its line with a fourth timecode.
- **A single cue, or one after a 12-hour gap in a file, is taken to be within 12 hours of the first
  early cue.** One that's 13 hours after it is taken to be 11 hours before, and so is out by a day's
  drift, and by all that was added or cut.
- **An opening `00:00:00;00` in an evening program can go to the day before.**
- **A cue from a cut scene goes unnoticed unless it would land after the next early cue.** The page
  only knows where a segment starts, and not where the one before it ends.
- **A caption that's cleared on a later line, as in SCC, is held through a break.**
- **Nothing notices that a file has already been corrected,** so it can be corrected twice.
- **An example's picture rate counts as chosen,** even when you type cues with semicolons over it.
- **Any change to the form goes back to row No. 1,** whichever row you had chosen.
- **An address names its row by place.** If a later version ranks the rows differently, an old link
  can open on another row.
- **Tab types two spaces in the captions,** where SCC needs a tab.

### Other limits

- **A doubtful time in the middle of a line only warns.** `01:30:10:00 01:30:12 Hello` can be
  downloaded with its second time unchanged, since that may be dialogue.
- **A very long line has no marks,** though what's wrong in it is still counted and listed.
- **Columns that are separated by semicolons are refused.** `1;01:30:10:00;01:30:12:00` is read as
  one mistyped timecode.
- **The graph's line runs on through a cut scene,** up to the next early cue, though the cues there
  get no answer. The readout for one of them says "cut".
- **The form counts its 12 hours in whole seconds.** After a first cue of `00:00:00:20`, it refuses
  `12:00:00:10`, which is a few frames short of 12 hours.
- **The form takes `01:31:00;02` with the rate "Not sure",** and tries the 59.94 NDF and 60 rows on
  it, though the converter refuses it under those rows.
- **A time from the picture can give a label that's over 12 hours from the first early cue,** if the
  program was sped up or cut. That label is right, but "To any cue" takes it to be on the other side
  of that cue, and so doesn't bring it back to the same time.
- **A time within a frame of the start of a break can be rounded on to the next early cue.** That
  cue is then the answer, though it's shown after the break.

## What's proved

These hold for every input, unless the calculation crashes or never ends. They're about the answers
that are worked out, and not about how the page passes on what you type or shows the result. The
claims are in site/src/rules and site/src/words/working.stet.

- **Labels.** At every rate, a valid label becomes a frame and comes back unchanged, and so does
  each frame of the day. A later label is a later frame. Drop-frame refuses just the labels that the
  standard skips.
- **Typing.** Text is accepted just when it spells a label that the rules above allow, and it's read
  as that label. Any label that the page writes can be typed in again. The form is accepted just
  when its labels are valid and in order, and none that's needed is missing. Each label and rate is
  then used as it was entered, in its own segment. With no rate, cues that all have semicolons are
  only accepted if some drop-frame rate has them all. In the converter and in a file, a guessed rate
  doesn't overrule a semicolon.
- **Rates and ratios.** Each rate, ratio and speed follows from the standards. Those are written out
  a second time in standard.stet, which is taken on trust.
- **Converting.** A cue belongs to the segment that the rules give. It gets no answer just when it
  would land after the next early cue, so with one segment it always gets one. An answer is a label
  that the picture has, within half a frame of the exact place. Each early cue lands exactly. Two
  cues never swap places, as long as both really are within 12 hours of the first early cue. A cue
  is found to land before the picture's zero just when the rules say so.
- **From the picture.** A time is accepted just when the rules allow it, and belongs to the segment
  that they give. It gets no answer just when it's in a break. An answer is a label that the file's
  rate has: the nearest frame, or the later on a half. Under every row, each early cue gives exactly
  its label in the file and its own segment, however it's typed, if the form would accept it. A time
  that a cue lands on always has an answer, if it's less than 12 hours from the first early cue.
  That an answer converts back to about the same time is only tested.
- **The ranking.** An explanation is listed just if it agrees with the rates that you gave, its
  rates have all the labels, and any "new" speed is really new. It's listed once, and shares a row
  with just those that call for the same correction. Each late cue is predicted from its own
  segment's early cue. A row fits just when every miss is within its allowance, which is never less
  than you chose. It's judged by its largest miss, the earliest on a tie. Rows that fit come first,
  and then they go by score. Which assumptions go into a score is only tested.
- **The truth fits.** If the true explanation is one that the page tries, it fits at every
  allowance, as long as the cues are exact. That means that they're exact in the picture, and the
  file has the frame that's on screen at each. Trying an explanation always ends, and never crashes.
- **The figures.** The offset is the number of frames from where a caption belongs to where it would
  be shown. The mismatch each hour is right to the nearest frame, and agrees with the correction.
  What was added or cut is how far an early cue is from where the previous segment puts it. Frames
  become time to the nearest millisecond.
- **The working.** Each of its five steps is given numbers that make its sum true. The line that
  says where the ratio comes from is only tested.
- **A whole file.** It's corrected whole or not at all. Each cue that's found becomes what it
  would alone, each duration becomes its corrected out less its in, and the rest of the text is
  kept. A timecode that's invalid or follows `dur="` refuses the file. So does a cut cue, a near
  miss, or a letter from A to Z, in either case, for a label's first digit. No label is passed over.
  These parts are only tested:
  - Reading each timecode whole, so that `10:30:10:00` isn't taken for `0:30:10:00`.
  - Catching any other mistyped cue, including a letter of another alphabet for the first digit, or
    any letter for an hour's only digit.
  - Refusing a file that runs past the 12-hour point. It's proved that two cues are rightly judged
    to lie across it, going the shorter way round the clock, but not that each pair of neighbors is
    checked.
  - Leaving durations out of that check.
  - That a file with nothing wrong is never refused.

## What's only tested

These are tested and not proved, as are the parts that were named above.

- All the wording, including the reason for a refusal, the cue that it points to, the text of the
  figures and the working, and the note about a larger allowance.
- The graph, the advice on how far apart the cues should be, the verdict's heading, the list of
  where each explanation would put a cue, adding and removing segments, and the address.
- A file's warnings about doubtful times, lines that span segments, and cues that land before zero.
- Opening a file, counting its cut cues, keeping its line endings and byte-order mark, and guarding
  captions that have been edited.
- Where an edit lands, what Ctrl+Z undoes, and what a double-click does, all in Chromium.
- All that's drawn, including that the table lists every row that fits. Page tests read the figures
  back, and compare them with answers that were worked out separately.
- That the rest of the page never crashes. An index or a sum that isn't proved safe is checked as
  the page runs.

rules/model.tests is a slow model that shares no numbers with the code. Generated broadcasts,
segments, rankings, figures, files and times from the picture are compared with it, and a test
follows the written working, line by line, to its answer. Others try every slip of one ASCII
keystroke, and drawn ones of any character, in cues with either kind of hour, at the start of a line
and in other columns.

## The code

These commands check the page and build it. Some of the tests need Chromium.

    stet test           # runs the tests
    stet prove          # proves the claims
    stet release        # writes the site to site/dist

Everything is in site/src, and a file's tests are beside it.

- **rules/** has the arithmetic and its claims, with no vars or views.
  - entry.stet reads a typed label, and decides when a semicolon refuses it.
  - trial.stet tries one explanation, ranking.stet orders them all, and truth.stet proves that the
    true one fits. lookup.stet looks up a cue or a time under one row.
  - scan.stet finds a line's timecodes, and slips.stet its mistyped ones. role.stet tells cues from
    durations, retime.stet corrects the file, and warnings.stet finds what's worth checking in it.
- **words/** puts the results into sentences.
- **desk.stet** has the main state, and form.stet the form's part of it.
- **aim.stet** stops a Ctrl+Z or a second click from changing what it wasn't aimed at.
- **views/** draws the page. There captions.stet holds the open file, and caption_field.stet and its
  style sheet change how the code view's field draws invisible characters.

The spec functions, rules/standard.stet and rules/model.tests look like copies of the code that they
check. Keep them apart from it, or one slip would change both sides.

The page uses Stet's look, data table, code view, tabs, toasts, uploads and icons. It leaves out
four parts that might fit. The combobox has nothing to add to a select of ten rates. The diff view
would mark every cue of a file as changed. Zoomable pans on a drag, and on the graph a drag chooses
the cue. The undo history would keep a whole copy of a file for each step, where the browser's own
keeps just the edit, and brings back the caret too.
