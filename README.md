# Why the Captions Drift

A timecode calculator for captions that start on time and end seconds out. From two cues, it works
out the offset, the frame rate mismatch and the correction. A program with breaks or cuts is
corrected segment by segment. It runs in the browser, with no server.

It's written in Stet, whose pages are experimental. It has only been tried in Chromium.

## Using it

1. Enter an early and a late cue, as the file has them and as they belong in the picture. Type
   `01:00:48:02`, `01:00:48;02` or `01004802`. Give either frame rate if you know it.
2. If breaks were added or scenes cut, add a segment for each part that follows one. Its early cue
   is the first one after the break or the cut.
3. Read the verdict, the graph and the ranking. Choose any row to work with that explanation.
4. Convert another cue, with the working shown, or correct a whole SCC file or cue list.
5. If a note gives a time in the picture, find its place in the file under "From the picture".

The cues and that time are kept in the page's address, so you can reload it or send it on. A caption
file isn't kept, and never leaves the browser. If you've edited it and not downloaded it, the page
asks before you leave, and offers Undo when another file replaces it.

    stet run --watch    # serves the page, and needs Node 22.15 or later
    stet test           # some of the tests need Chromium
    stet prove
    stet release        # writes the site to site/dist

## Its rules

- **Rates are exact fractions.** They're 23.976, 24, 25, 29.97, 30, 50, 59.94 and 60, with 29.97 and
  59.94 in both drop-frame (DF) and non-drop (NDF). A conversion rounds once, to the nearest frame.
- **Every valid label converts to a whole frame and back unchanged.**
- **Labels that drop-frame skips are refused.** A rate that's been chosen decides this, however the
  label is punctuated. With no rate, a skipped label is refused if it has a semicolon, and otherwise
  rules out the drop-frame rates. Frames 02 and 03, which only 59.94 skips, are refused if another
  of that side's cues has a frame of 30 or more.
- **A program has from 1 to 20 segments,** which share the rates and the allowance. Each has an
  early cue, and at least one has a late cue. A missing early cue or half a late cue holds up the
  diagnosis. On each side, every cue comes after the one before it, and less than 12 hours after the
  first. All of a side's labels count in ruling out rates, and for punctuation. Segments are only
  named where there are several.
- **A guessed rate doesn't overrule a semicolon.** A cue to convert, or a file, needs labels that
  the row's file rate has. While the file's rate is "Not sure", a skipped label with a semicolon is
  refused whichever row is in use. That's frames 00 and 01, and also 02 and 03 where the row's file
  rate is 59.94 or 60. In the list of where each explanation would put a cue, each row goes by this.
- **All the explanations that fit are shown.** An explanation is a rate for each side, with the
  program either at its old speed, or sped up or slowed down to suit the new rate. It covers the
  whole program, is lined up at each segment's early cue, and fits if it misses no late cue by more
  than you allow. Its row shows and scores its largest miss, the earliest segment's on a tie. Those
  that call for the very same correction share a row, since no cue could tell them apart.
- **The miss that you allow is in the coarser side's frames.** Where a correction's ratio is above
  1, the allowance is multiplied by it, and rounded to the nearest picture frame, halves up. A row
  that fits only by that larger allowance says so. Misses are shown and scored in picture frames.
- **Those that fit rank first.** After that, each frame missed and each assumption counts one
  against an explanation. That weighting is a judgment, so each row lists its assumptions. Colons
  count against drop-frame, a semicolon against non-drop, and bare digits against neither.
- **When several fit,** the verdict is "Too close to call" if cues farther apart would help, and
  says how far. It goes by the segment whose cues are farthest apart in the file. If they all drift
  at the same pace, it's "The cues can't settle the rates".
- **What was added or cut before a segment** is how far its early cue is in the picture from where
  the previous segment would put it.
- **A cue belongs to the last segment whose early cue is at or before it** in the file, or else to
  the first, and is measured from that early cue. Each early cue lands exactly, and two cues that
  get answers never swap places, even in different segments.
- **A cue that would land after the next segment's early cue was cut,** and gets no answer. It
  refuses its file, where it's counted, marked and listed.
- **A line with timecodes in different segments is warned of,** since it would hold a caption
  through a break. Such lines are counted, marked and listed, and the file can still be downloaded.
- **Timecode goes round at midnight.** Every cue is taken to be within 12 hours of the first early
  cue. A file that runs past that point, from one cue to the next, is refused, unless there's one
  segment and nothing drifts.
- **A cue that lands before the picture's zero is warned of.** That's one before the first early
  cue, with midnight between the two in the picture and not in the file. It keeps its answer, on the
  day before. In a file, such cues are counted, marked and listed, and it can still be downloaded.
- **A time from the picture gives the file's label that belongs there,** by the row in use. It's
  taken to be within 12 hours of the first early cue in the picture. It's measured from the last
  early cue that's at or before it there, or else from the first, and the answer names that segment.
  It's rounded once, to the nearest frame of the file, and a half goes to the later frame. Each
  early cue gives exactly its label in the file, and an answer is always a label that the file's
  rate has. The time and the cue to convert never change each other. An example, or "Enter your own
  cues", clears the time.
- **A time in an added break gets no answer,** since any label for it would be shown after the
  break. If 3,600 frames were added before a segment, those are the 3,600 just before its early cue.
  The first of them still gets an answer if the file's last frame before the break lands on it.
- **A time is typed as any cue is,** and needs a label that the row's picture rate has. While that
  rate is "Not sure", it doesn't overrule a semicolon either. But an early cue is always accepted as
  the form has it.
- **A file is corrected whole or not at all,** and each of its cues lands where it would alone. Only
  its HH:MM:SS:FF timecodes change. The download has the line endings and any byte-order mark of the
  last file that was opened, though mixed endings become LF if you edit it. SRT and WebVTT times
  aren't converted. Where the picture has fewer frames than the file, neighboring frames can land on
  the same one.
- **A CR, an LF and a CRLF each end a line,** however they're mixed.
- **An edit happens just where the page shows it.** An invisible character, such as a direction
  mark, is outlined in red, takes only the room that it really has, and stays in the download.
- **Ctrl+Z only undoes edits of the file or the segment that has the focus.** It goes back as far as
  the last edit of anything else. Opening a file starts its edits afresh, and an example starts all
  the segments'. So does Remove, for the segment before, where it leaves the focus.
- **A double-click on Remove takes just one segment.** Another click there counts after half a
  second.
- **A duration follows its in and out.** If a line has just three timecodes, and the third, counted
  from `00:00:00:00`, is exactly the frames from the first on to the second, through midnight if
  need be, it's a duration. It becomes the frames between their corrected labels, counted the same
  way at the picture's rate. It isn't a cue, so it's never cut or warned of, and doesn't count
  toward the 12-hour point.
- **A timecode straight after `dur="` refuses its file,** as a duration that can't be corrected.
  That holds even if it's the third of three.
- **A mistyped timecode refuses its file.** Anywhere in a line, that's four or more numbers joined
  by marks (colons or semicolons) that aren't a valid label. It's also a *near miss*: seven or more
  digits with two or more marks, run together with any of `. , O o I l`, such as `01:30:10.00`,
  `01:30:1000` or an SRT time among timecodes. A letter of any alphabet for the first digit, as in
  `l0:30:10:00` or `é:30:10:00`, refuses it too, and so does a digit of another script.
- **What's in doubt is taken for a cue only at the start of a line.** There `01:30:10`, `01301000`,
  `01.30.10.00` and a label that one keystroke has spoiled, even `10:30-11:45`, refuse the file.
  That holds whatever the character, and whether the hour has one digit or two. Spaces, tabs and
  invisible characters may come first. Further along they may be dialogue, so they're left as they
  are, and marked under a warning.

## Its limits

- **A doubtful time in the middle of a line only warns.** `01:30:10:00 01:30:12 Hello` can be
  downloaded with its second time unchanged, since that may be dialogue.
- **Some slips leave what looks like a sound file.** A wrong digit may make another valid label. A
  symbol or a space in a two-digit hour, as in `!0:30:10:00` or `1,0:30:10:00`, can't be told from a
  separator before `0:30:10:00`. A cue that Enter has split, as `01:30` and `10:00`, is two lines.
- **Any other duration can't be told from a cue,** and is moved as one, with no warning. That goes
  for one that's a frame out, comes before its out, has no out, or shares its line with a fourth
  timecode.
- **A single cue, or one after a 12-hour gap in a file, is taken to be within 12 hours of the first
  early cue.** One that's 13 hours after it is taken to be 11 hours before, and so is out by a day's
  drift, and by all that was added or cut.
- **A very long line has no marks,** though what's wrong in it is still counted and listed.
- **Columns that are separated by semicolons are refused.** `1;01:30:10:00;01:30:12:00` is read as
  one mistyped timecode.
- **A cue from a cut scene goes unnoticed unless it would land after the next early cue.** The page
  only knows where a segment starts, and not where the one before it ends.
- **The graph's line runs on through a cut scene,** up to the next early cue, though the cues there
  get no answer. The readout for one of them says "cut".
- **The form counts its 12 hours in whole seconds.** After a first cue of `00:00:00:20`, it refuses
  `12:00:00:10`, which is a few frames short of 12 hours.
- **A time from the picture can give a label that's over 12 hours from the first early cue,** if the
  program was sped up or cut. That label is right, but "To any cue" takes it to be on the other side
  of that cue, and so doesn't bring it back to the same time.
- **A time within a frame of the start of a break can be rounded on to the next early cue.** That
  cue is then the answer, though it's shown after the break.
- **The form still takes `01:31:00;02` with the rate "Not sure",** and tries the 59.94 NDF and 60
  rows on it, though the converter refuses it under those rows.
- **An address still names its row by place.** If a later version ranks the rows differently, an
  old link can open on another row.
- **Any change to the form goes back to row No. 1,** whichever row you had chosen.
- **An example's picture rate counts as chosen,** even when you type cues with semicolons over it.
- **An opening `00:00:00;00` in an evening program can go to the day before,** with no warning.
- **A caption that's cleared on a later line, as in SCC, is held through a break,** with no warning.
- **Nothing notices that a file has already been corrected,** so it can be corrected twice.
- **A cue with other separators, such as `01-30-10-00`, is left as it is,** with no warning.
- **Tab types two spaces in the captions,** where SCC needs a tab.

## What's proved

These hold for every input, unless the calculation crashes or never ends. They're about the answers
that are worked out, and not about how the page passes on what you type or shows the result. The
claims are in site/src/rules and site/src/words/working.stet.

- **Labels.** At every rate, a valid label becomes a frame and comes back unchanged, and so does
  each frame of the day. A later label is a later frame. Drop-frame refuses just the labels that the
  standard skips.
- **Typing.** Text is accepted just when it spells a label that the rules above allow, and it's read
  as that label. Any label that the page writes can be typed in again. The form is accepted just
  when its labels are valid and in order, and none that's needed is missing. Each label and rate is
  then used as it was entered, in its own segment. With no rate, cues that all have semicolons are
  only accepted if some drop-frame rate has them all. In the converter and in a file, a guessed rate
  doesn't overrule a semicolon.
- **Rates and ratios.** Each rate, ratio and speed follows from the standards. Those are written out
  a second time in standard.stet, which is taken on trust.
- **Converting.** A cue belongs to the segment that the rules give. It gets no answer just when it
  would land after the next early cue, so with one segment it always gets one. An answer is a label
  that the picture has, within half a frame of the exact place. Each early cue lands exactly. Two
  cues never swap places, as long as both really are within 12 hours of the first early cue. A cue
  is found to land before the picture's zero just when the rules say so.
- **From the picture.** A time is accepted just when the rules allow it, and belongs to the segment
  that they give. It gets no answer just when it's in a break. An answer is a label that the file's
  rate has: the nearest frame, or the later on a half. Under every row, each early cue gives exactly
  its label in the file and its own segment, however it's typed, if the form would accept it. A time
  that a cue lands on always has an answer, if it's less than 12 hours from the first early cue.
  That an answer converts back to about the same time is only tested.
- **The ranking.** An explanation is listed just if it agrees with the rates that you gave, its
  rates have all the labels, and any "new" speed is really new. It's listed once, and shares a row
  with just those that call for the same correction. Each late cue is predicted from its own
  segment's early cue. A row fits just when every miss is within its allowance, which is never less
  than you chose. It's judged by its largest miss, the earliest on a tie. Rows that fit come first,
  and then they go by score. Which assumptions go into a score is only tested.
- **The truth fits.** If the true explanation is one that the page tries, it fits at every
  allowance, as long as the cues are exact. That means that they're exact in the picture, and the
  file has the frame that's on screen at each. Trying an explanation always ends, and never crashes.
- **The figures.** The offset is the number of frames from where a caption belongs to where it would
  be shown. The mismatch each hour is right to the nearest frame, and agrees with the correction.
  What was added or cut is how far an early cue is from where the previous segment puts it. Frames
  become time to the nearest millisecond.
- **The working.** Each of its five steps is given numbers that make its sum true. The line that
  says where the ratio comes from is only tested.
- **A whole file.** It's corrected whole or not at all. Each cue that's found becomes what it
  would alone, each duration becomes its corrected out less its in, and the rest of the text is
  kept. A timecode that's invalid or follows `dur="` refuses the file. So does a cut cue, a near
  miss, or a letter from A to Z, in either case, for a label's first digit. No label is passed over.
  These parts are only tested:
  - Reading each timecode whole, so that `10:30:10:00` isn't taken for `0:30:10:00`.
  - Catching any other mistyped cue, including a letter of another alphabet for the first digit, or
    any letter for an hour's only digit.
  - Refusing a file that runs past the 12-hour point. It's proved that two cues are rightly judged
    to lie across it, going the shorter way round the clock, but not that each pair of neighbors is
    checked.
  - Leaving durations out of that check.
  - That a file with nothing wrong is never refused.

## What's only tested

Beside those named above:

- All the wording, including the reason for a refusal, the cue that it points to, the text of the
  figures and the working, and the note about a larger allowance.
- The graph, the advice on how far apart the cues should be, the verdict's heading, the list of
  where each explanation would put a cue, adding and removing segments, and the address.
- A file's warnings: doubtful times, lines that span segments, and cues that land before zero. So
  are counting its cut cues, keeping its line endings and byte-order mark, and guarding captions
  that have been edited.
- Where an edit lands, what Ctrl+Z undoes, and what a double-click does, all in Chromium.
- All that's drawn, including that the table lists every row that fits. Page tests read the figures
  back, and compare them with answers that were worked out separately.
- That the rest of the page never crashes. An index or a sum that isn't proved safe is checked as
  the page runs.

rules/model.tests is a slow model that shares no numbers with the code. Generated broadcasts,
segments, rankings, figures, files and times from the picture are compared with it, and a test
follows the written working, line by line, to its answer. Others try every slip of one ASCII
keystroke, and drawn ones of any character, in cues with either kind of hour, at the start of a line
and in other columns.

## The code

site/src/rules has the arithmetic, with no vars or views. site/src/words puts its results into
sentences, desk.stet has the main state, and site/src/views draws it. aim.stet stops a Ctrl+Z or a
second click from changing what it wasn't aimed at.

The page uses Stet's look, data table, code view, tabs, toasts, uploads and icons. whole_file.stet
and its style sheet change how the code view's field draws invisible characters. The page leaves out
four parts that might fit. The combobox has nothing to add to a select of ten rates. The diff view
would mark every cue of a file as changed. Zoomable pans on a drag, and on the graph a drag chooses
the cue. The undo history would keep a whole copy of a file for each step, where the browser's own
keeps just the edit, and brings back the caret too.
