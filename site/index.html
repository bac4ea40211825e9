<!doctype html>
<html lang="en">
<head>
  <meta charset="utf-8">
  <meta name="viewport" content="width=device-width, initial-scale=1">
  <title>An Invented Tree of Life</title>
  <meta name="description" content="Zoom along a family tree of fifty thousand imaginary animals, and find where a mystery specimen belongs.">
  %SCRIPTS%
  %STYLES%
</head>
<body></body>
</html>
