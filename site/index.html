<!doctype html>
<html lang="en">
<head>
  <meta charset="utf-8">
  <meta name="viewport" content="width=device-width, initial-scale=1">
  <meta name="description" content="Two speckled noodles of glass, folded nine times into a festival window.">
  <title>The Noodle Window</title>
  %SCRIPTS%
  %STYLES%
</head>
<body></body>
</html>
