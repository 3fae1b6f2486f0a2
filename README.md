# Why the Captions Drift

A timecode calculator for captions that start on time and end seconds out. From two cues, it works
out the offset, the frame rate mismatch and the correction. A program with breaks or cuts is
corrected segment by segment. It runs in the browser, with no server.

It's written in Stet, whose pages are experimental. It has only been tried in Chromium.

## Using it

1. Enter an early and a late cue, as the file has them and as they belong in the picture. Type
   `01:00:48:02`, `01:00:48;02` or `01004802`. Give either frame rate if you know it.
2. If breaks were added or scenes cut, add a segment for each part that follows one. Its early cue
   is the first one after the break or the cut.
3. Read the verdict, the graph and the ranking. Choose any row to work with that explanation.
4. Convert another cue, with the working shown, or correct a whole SCC file or cue list.
5. If a note gives a time in the picture, find its place in the file under "From the picture".

The cues and that time are kept in the page's address, so you can reload it or send it on. A caption
file isn't kept, and never leaves the browser. If you've edited it and not downloaded it, the page
asks before you leave, and offers Undo when another file replaces it.

    stet run --watch    # serves the page, and needs Node 22.15 or later
    stet test           # some of the tests need Chromium
    stet prove
    stet release        # writes the site to site/dist

## Its rules

- **Rates are exact fractions.** They're 23.976, 24, 25, 29.97, 30, 50, 59.94 and 60, with 29.97 and
  59.94 in both drop-frame (DF) and non-drop (NDF). A conversion rounds once, to the nearest frame.
- **Every valid label converts to a whole frame and back unchanged.**
- **Labels that drop-frame skips are refused.** A rate that's been chosen decides this, however the
  label is punctuated. With no rate, a skipped label is refused if it has a semicolon, and otherwise
  rules out the drop-frame rates. Frames 02 and 03, which only 59.94 skips, are refused if another
  of that side's cues has a frame of 30 or more.
- **A program has from 1 to 20 segments,** which share the rates and the allowance. Each has an
  early cue, and at least one has a late cue. A missing early cue or half a late cue holds up the
  diagnosis. On each side, every cue comes after the one before it, and less than 12 hours after the
  first. All of a side's labels count in ruling out rates, and for punctuation. Segments are only
  named where there are several.
- **A guessed rate doesn't overrule a semicolon.** A cue to convert, or a file, needs labels that
  the row's file rate has. While the file's rate is "Not sure", a skipped label with a semicolon is
  refused whichever row is in use. That's frames 00 and 01, and also 02 and 03 where the row's file
  rate is 59.94 or 60. In the list of where each explanation would put a cue, each row goes by this.
- **All the explanations that fit are shown.** An explanation is a rate for each side, with the
  program either at its old speed, or sped up or slowed down to suit the new rate. It covers the
  whole program, is lined up at each segment's early cue, and fits if it misses no late cue by more
  than you allow. Its row shows and scores its largest miss, the earliest segment's on a tie. Those
  that call for the very same correction share a row, since no cue could tell them apart.
- **The miss that you allow is in the coarser side's frames.** Where a correction's ratio is above
  1, the allowance is multiplied by it, and rounded to the nearest picture frame, halves up. A row
  that fits only by that larger allowance says so. Misses are shown and scored in picture frames.
- **Those that fit rank first.** After that, each frame missed and each assumption counts one
  against an explanation. That weighting is a judgment, so each row lists its assumptions. Colons
  count against drop-frame, a semicolon against non-drop, and bare digits against neither.
- **When several fit,** the verdict is "Too close to call" if cues farther apart would help, and
  says how far. It goes by the segment whose cues are farthest apart in the file. If they all drift
  at the same pace, it's "The cues can't settle the rates".
- **What was added or cut before a segment** is how far its early cue is in the picture from where
  the previous segment would put it.
- **A cue belongs to the last segment whose early cue is at or before it** in the file, or else to
  the first, and is measured from that early cue. Each early cue lands exactly, and two cues that
  get answers never swap places, even in different segments.
- **A cue that would land after the next segment's early cue was cut,** and gets no answer. It
  refuses its file, where it's counted, marked and listed.
- **A line with timecodes in different segments is warned of,** since it would hold a caption
  through a break. Such lines are counted, marked and listed, and the file can still be downloaded.
- **Timecode goes round at midnight.** Every cue is taken to be within 12 hours of the first early
  cue. A file that runs past that point, from one cue to the next, is refused, unless there's one
  segment and nothing drifts.
- **A cue that lands before the picture's zero is warned of.** That's one before the first early
  cue, with midnight between the two in the picture and not in the file. It keeps its answer, on the
  day before. In a file, such cues are counted, marked and listed, and it can still be downloaded.
- **A time from the picture gives the file's label that belongs there,** by the row in use. It's
  taken to be within 12 hours of the first early cue in the picture. It's measured from the last
  early cue that's at or before it there, or else from the first, and the answer names that segment.
  It's rounded once, to the nearest frame of the file, and a half goes to the later frame. Each
  early cue gives exactly its label in the file, and an answer is always a label that the file's
  rate has. The time and the cue to convert never change each other. An example, or "Enter your own
  cues", clears the time.
- **A time in an added break gets no answer,** since any label for it would be shown after the
  break. If 3,600 frames were added before a segment, those are the 3,600 just before its early cue.
  The first of them still gets an answer if the file's last frame before the break lands on it.
- **A time is typed as any cue is,** and needs a label that the row's picture rate has. While that
  rate is "Not sure", it doesn't overrule a semicolon either. But an early cue is always accepted as
  the form has it.
- **A file is corrected whole or not at all,** and each of its cues lands where it would alone. Only
  its HH:MM:SS:FF timecodes change. The download has the line endings and any byte-order mark of the
  last file that was opened, though mixed endings become LF if you edit it. SRT and WebVTT times
  aren't converted. Where the picture has fewer frames than the file, neighboring frames can land on
  the same one.
- **A mistyped timecode refuses its file.** Anywhere in a line, that's four or more numbers joined
  by marks (colons or semicolons) that aren't a valid label. It's also a *near miss*: seven or more
  digits with two or more marks, run together with any of `. , O o I l`, such as `01:30:10.00`,
  `01:30:1000` or an SRT time among timecodes. A letter for the first digit, as in `l0:30:10:00`,
  refuses it too. Any other character there can't be told from a separator before `0:30:10:00`.
- **What's in doubt is taken for a cue only at the start of a line.** There `01:30:10`, `01301000`,
  `01.30.10.00` and a label that one keystroke has spoiled, even `10:30-11:45`, refuse the file.
  Further along they may be dialogue, so they're left as they are, and marked under a warning.

## Its limits

- **A doubtful time in the middle of a line only warns.** `01:30:10:00 01:30:12 Hello` can be
  downloaded with its second time unchanged, since that may be dialogue.
- **A single cue, or one after a 12-hour gap in a file, is taken to be within 12 hours of the first
  early cue.** One that's 13 hours after it is taken to be 11 hours before, and so is out by a day's
  drift, and by all that was added or cut.
- **Columns that are separated by semicolons are refused.** `1;01:30:10:00;01:30:12:00` is read as
  one mistyped timecode.
- **A cue from a cut scene goes unnoticed unless it would land after the next early cue.** The page
  only knows where a segment starts, and not where the one before it ends.
- **The graph's line runs on through a cut scene,** up to the next early cue, though the cues there
  get no answer. The readout for one of them says "cut".
- **The form counts its 12 hours in whole seconds.** After a first cue of `00:00:00:20`, it refuses
  `12:00:00:10`, which is a few frames short of 12 hours.
- **A time from the picture can give a label that's over 12 hours from the first early cue,** if the
  program was sped up or cut. That label is right, but "To any cue" takes it to be on the other side
  of that cue, and so doesn't bring it back to the same time.
- **A time within a frame of the start of a break can be rounded on to the next early cue.** That
  cue is then the answer, though it's shown after the break.
- **The form still takes `01:31:00;02` with the rate "Not sure",** and tries the 59.94 NDF and 60
  rows on it, though the converter refuses it under those rows.
- **An address still names its row by place.** If a later version ranks the rows differently, an
  old link can open on another row.

## What's proved

These hold for every input, on any call that returns. The claims are in site/src/rules and
words/working.stet. No claim says what a view passes to these rules, or what it draws.

- **Labels.** Under each way of counting, a valid label becomes a frame and comes back unchanged,
  and so does each frame of the day. A later label is a later frame. Drop-frame has no frame for the
  labels that the standard skips, and has one for every other.
- **Typing.** Text is accepted just when it spells a label that the rules above allow, and it's read
  as that label. It goes to a frame and back to text that reads the same. The form hands on each
  label and rate as it was entered, in its own segment, just when all the labels are accepted and in
  order, and none that's needed is missing. With no rate, cues that all have semicolons are only
  accepted if some drop-frame rate has them all. In the converter and in a file, a skipped label
  with a semicolon is refused, as the rule about a guessed rate says, unless you chose a rate that
  has it. Which cue and which reason a complaint gives are only tested.
- **Rates and ratios.** Each rate, and each explanation's ratio and speed, are those that follow
  from standard.stet. That file writes the standards out a second time, and is taken on trust.
- **Converting.** A cue belongs to the segment that the rule gives, and gets no answer just when it
  would land after the next early cue. Any other gets a label that the picture really has, within
  half a frame of where the exact ratio puts it from its segment's early cue. Each early cue lands
  exactly. Measured from the first early cue, two cues that get answers never swap places, as long
  as both really are within 12 hours of it. With one segment, no cue is cut. A cue counts as landing
  before zero just when it's before the first early cue, and its label sorts before that one's in
  the file and after it in the picture. Finding such cues in a file, and warning of them, are only
  tested.
- **From the picture.** A time is accepted just when the rules above allow it. It belongs to the
  segment that the rule gives, and gets no answer just when it's in a break. Any other gets a label
  that the file really has: the nearest frame by the exact ratio, and the later on a half. Each
  early cue, typed in any way that the form would accept, gives exactly its label in the file and
  its own segment, under every row. A time that a cue lands on always has an answer, as long as it's
  less than 12 hours from the first early cue. The reason for a refusal, and that an answer converts
  back to within a rounding of its time, are only tested.
- **The ranking.** An explanation is listed just if it agrees with the rates that you gave, its
  rates have all the labels, and any "new" speed is really new. It's listed once. Each late cue is
  predicted from its own segment's early cue, and a row fits just when every miss is within its
  allowance, which is never less than you chose. It goes by the first of its largest misses. All in
  a row share its corrections, predictions, misses and result, and no two rows share their
  corrections. Rows that fit come first, and then they go by score. Which assumptions go into a
  score, and the note about a larger allowance, are only tested.
- **The truth fits.** If each segment's cues are exact in the picture, and the file has the frame
  that's on screen at each, the true explanation fits at every allowance. This is proved outright,
  since trying an explanation is proved to end, and never to panic.
- **The figures.** The offset is the number of frames from where a caption belongs to where it would
  be shown. The mismatch each hour is right to the nearest frame, and is just how far a segment's
  correction says that a cue an hour after its early one has drifted. What was added or cut is how
  far an early cue is from where the previous segment puts it. Frames become time to the nearest
  millisecond. Putting these into words is only tested.
- **The working.** Each of its five steps is given numbers that make its sum true. The text that it
  makes of them, the segment that it names, and the line that says where the ratio comes from, are
  only tested.
- **A whole file.** It's corrected just when it has a timecode, all its timecodes are accepted, none
  was cut, and it isn't found to have a mistyped one or to run past 12 hours. Each timecode then
  becomes what it would alone, and every other byte is kept. No label and no near miss is left among
  what's kept, and nor is a letter that stood for a label's first digit. Two cues are found to lie
  across the 12-hour point just when they do, in either order, and something drifts or there are
  several segments. Asking that of each two neighbors, the stricter search at the start of a line,
  where a complaint points, and the count of cut cues are only tested.

## What's only tested

Beside those named above:

- The graph, the advice on how far apart the cues should be, the verdict's heading, the list of
  where each explanation would put a cue, adding and removing segments, and the address.
- The warnings about doubtful times and about lines that span segments, keeping a file's line
  endings and byte-order mark, and guarding captions that have been edited.
- All that's drawn, including that the table lists every row that fits. Page tests read the figures
  back, and compare them with answers that were worked out separately.
- That nothing panics, apart from trying an explanation. An index, a sum or a `require` that isn't
  proved is checked at run time.

rules/model.tests is a slow model that shares no numbers with the code. Generated broadcasts,
segments, rankings, figures, files and times from the picture are compared with it, and a test
follows the written working, line by line, to its answer. Others try every slip of one ASCII
keystroke in a cue, at the start of a line and in other columns.

## The code

site/src/rules has the arithmetic, with no vars or views. site/src/words puts its results into
sentences, desk.stet has the main state, and site/src/views draws it.

The page uses Stet's look, data table, code view, tabs, toasts, uploads and icons. It leaves out
three parts that might fit. The combobox has nothing to add to a select of ten rates. The diff view
would mark every cue of a file as changed. Zoomable pans on a drag, and on the graph a drag chooses
the cue.
