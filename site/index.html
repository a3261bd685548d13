<!doctype html>
<html lang="en">
<head>
  <meta charset="utf-8">
  <meta name="viewport" content="width=device-width, initial-scale=1">
  <title>Sound the River First</title>
  <meta name="description" content="Measure a muddy river from a rowboat, then draw the course that your paddle steamer must commit to.">
  %SCRIPTS%
  %STYLES%
</head>
<body></body>
</html>
