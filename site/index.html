<!doctype html>
<html lang="en">
<head>
  <meta charset="utf-8">
  <meta name="viewport" content="width=device-width, initial-scale=1">
  <title>The River Does the Work</title>
  <meta name="description" content="Tip rough stone into a river, and collect it years later as pebbles.">
  %SCRIPTS%
  %STYLES%
</head>
<body></body>
</html>
