<!doctype html>
<html lang="en">
<head>
  <meta charset="utf-8">
  <meta name="viewport" content="width=device-width, initial-scale=1">
  <title>Colors Before the Pop</title>
  <meta name="description" content="A puzzle: turn a soap film until its colors match the picture, before it bursts.">
  %SCRIPTS%
  %STYLES%
</head>
<body></body>
</html>
