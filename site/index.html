<!doctype html>
<html lang="en">
<head>
  <meta charset="utf-8">
  <meta name="viewport" content="width=device-width, initial-scale=1">
  <title>Table Legs and Knees</title>
  <meta name="description" content="Plan an extending dining table, and see how many it really seats and whether it tips.">
  %SCRIPTS%
  %STYLES%
</head>
<body></body>
</html>
