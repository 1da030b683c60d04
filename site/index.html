<!doctype html>
<html lang="en">
<head>
  <meta charset="utf-8">
  <meta name="viewport" content="width=device-width, initial-scale=1">
  <title>Basement Rack Layout</title>
  <meta name="description" content="Plan a home server rack around the cables and circuits that you already have.">
  %SCRIPTS%
  %STYLES%
</head>
<body></body>
</html>
