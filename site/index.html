<!doctype html>
<html lang="en">
<head>
  <meta charset="utf-8">
  <meta name="viewport" content="width=device-width, initial-scale=1">
  <meta name="description" content="A logic puzzle: divide a lava lake into drifting plates.">
  <meta name="theme-color" content="#0e090b">
  <link rel="icon" href="icon.svg">
  <title>Plates on the Lava Lake</title>
  %SCRIPTS%
  %STYLES%
</head>
<body></body>
</html>
