<!doctype html>
<html lang="en">
<head>
  <meta charset="utf-8">
  <meta name="viewport" content="width=device-width, initial-scale=1">
  <title>Two Stations, One Clock</title>
  <meta name="description" content="Pair the tremors that two stations recorded, and correct the one whose clock drifted or jumped.">
  %SCRIPTS%
  %STYLES%
</head>
<body></body>
</html>
