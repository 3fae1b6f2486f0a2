# Why the Captions Drift

A timecode calculator for captions that start on time and end seconds out. From two cues, it works
out the offset, the frame rate mismatch and the correction. It runs in the browser, with no server.

It's written in Stet, whose pages are experimental. It has only been tried in Chromium.

## Using it

1. Enter an early and a late cue, as the file has them and as they belong in the picture. Type
   `01:00:48:02`, `01:00:48;02` or `01004802`. Give either frame rate if you know it.
2. Read the verdict, the graph and the ranking. Choose any row to work with that explanation.
3. Convert another cue, with the working shown, or correct a whole SCC file or cue list.

The cues are kept in the page's address, so you can reload it or send it on. A caption file isn't
kept, and never leaves the browser.

    stet run --watch    # serves the page, and needs Node 22.15 or later
    stet test           # some of the tests need Chromium
    stet prove
    stet release        # writes the site to site/dist

## Its rules

- **Rates are exact fractions.** They're 23.976, 24, 25, 29.97, 30, 50, 59.94 and 60, with 29.97 and
  59.94 in both drop-frame (DF) and non-drop (NDF). A conversion rounds once, to the nearest frame.
- **Every valid label converts to a whole frame and back unchanged.**
- **Labels that drop-frame skips are refused.** A rate that's been chosen decides this, however the
  label is punctuated. With no rate, a skipped label is refused if it has a semicolon, and otherwise
  rules out the drop-frame rates.
- **All the explanations that fit are shown.** An explanation is a rate for each side, with the
  program either at its old speed, or sped up or slowed down to suit the new rate. It's lined up at
  the early cue, and fits if it misses the late one by no more than you allow. Those that call for
  the very same correction share a row, since no cue could tell them apart.
- **Those that fit rank first.** After that, each frame missed and each assumption counts one
  against an explanation. That weighting is a judgment, so each row lists its assumptions.
- **Timecode goes round at midnight.** Every cue is taken to be within 12 hours of the early one.
- **A file is corrected whole or not at all.** Only its HH:MM:SS:FF timecodes change, though a
  byte-order mark is dropped. SRT and WebVTT times aren't converted. Where the picture has fewer
  frames than the file, neighboring frames can land on the same one.

## What's proved

These hold for every input. The claims are in site/src/rules.

- Under each way of counting, a valid label becomes a frame and comes back unchanged, and so does
  each frame of the day. A later label is a later frame. A label that's written out reads back.
- Drop-frame has no frame for the labels that the standard skips, and has one for every other. The
  reader of typed labels never accepts one that its rate lacks.
- A converted cue gets a label that the picture really has, within half a frame of where the
  correction's exact ratio puts it. The early cue lands exactly. Measured from the early cue, two
  cues never swap places.
- Every explanation that fits, and agrees with the rates that you gave, is in a row of the ranking
  that's marked as fitting. An explanation is marked as fitting just when its miss is within the
  tolerance.
- Explanations are sorted with those that fit first, and then by score.

## What's only tested

- That the table of rates is right, and that each explanation has the right ratio. Generated
  broadcasts check that the true explanation is never ruled out.
- Which explanations are left untried: those that disagree with a rate that you gave, and those
  whose "new" speed is the old one.
- That every valid label can be typed, which assumptions go into a score, and that the rows keep the
  sorted order.
- The offset and drift figures, the graph, the written working, the advice on how far apart the cues
  should be, correcting a whole file, and the address.
- All that's drawn, including that the table lists every row that fits. Page tests read the figures
  back, and compare them with answers that were worked out separately.

## The code

site/src/rules has the arithmetic, with no vars or views. site/src/words puts its results into
sentences, desk.stet has the main state, and site/src/views draws it.

The page uses Stet's look, data table, code view, tabs, toasts, uploads and icons. It leaves out
three parts that might fit. The combobox has nothing to add to a select of ten rates. The diff view
would mark every cue of a file as changed. Zoomable pans on a drag, and on the graph a drag chooses
the cue.
