<!doctype html>
<html lang="en">
<head>
  <meta charset="utf-8">
  <meta name="viewport" content="width=device-width, initial-scale=1">
  <title>Wet Paint Roller</title>
  <meta name="description" content="Paint a mark, roll through it while it's wet, and print fading copies along any curve.">
  %SCRIPTS%
  %STYLES%
</head>
<body></body>
</html>
