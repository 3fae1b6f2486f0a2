<!doctype html>
<html lang="en">
<head>
  <meta charset="utf-8">
  <meta name="viewport" content="width=device-width, initial-scale=1">
  <title>Why the Captions Drift</title>
  <meta name="description" content="A timecode calculator that works out why captions drift, from two cues.">
  %SCRIPTS%
  %STYLES%
</head>
<body></body>
</html>
