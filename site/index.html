<!doctype html>
<html lang="en" class="dark">
<head>
  <meta charset="utf-8">
  <meta name="viewport" content="width=device-width, initial-scale=1">
  <title>The Hypnotist’s Watches</title>
  <meta name="description" content="Sway one watch, and see which of a dozen others answers.">
  %SCRIPTS%
  %STYLES%
</head>
<body></body>
</html>
