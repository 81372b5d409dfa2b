<!doctype html>
<html lang="en">
<head>
  <meta charset="utf-8">
  <meta name="viewport" content="width=device-width, initial-scale=1">
  <title>How Polished Is That Pebble</title>
  <meta name="description" content="Match the gloss of two pebbles, and find out what you mistake for shine.">
  <link rel="icon" href="icon.svg">
  %SCRIPTS%
  %STYLES%
</head>
<body></body>
</html>
