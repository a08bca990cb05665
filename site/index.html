<!doctype html>
<html lang="en">
<head>
  <meta charset="utf-8">
  <meta name="viewport" content="width=device-width, initial-scale=1">
  <title>Loops Between the Filters</title>
  <meta name="description" content="A puzzle: draw one self-crossing loop that grows a crystal, then turn the filter to light it.">
  %SCRIPTS%
  %STYLES%
</head>
<body></body>
</html>
