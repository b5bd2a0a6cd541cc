<!doctype html>
<html lang="en">
<head>
  <meta charset="utf-8">
  <meta name="viewport" content="width=device-width, initial-scale=1">
  <title>Puppet Move Spacing Chart</title>
  <meta name="description" content="Bend the arc of a puppet's hand and ease its spacing, then print full-size marks for each exposure.">
  <link rel="icon" href="/icon.svg">
  %SCRIPTS%
  %STYLES%
</head>
<body></body>
</html>
