<!doctype html>
<html lang="en">
<head>
  <meta charset="utf-8">
  <meta name="viewport" content="width=device-width, initial-scale=1">
  <title>Why the Signal Stays Red</title>
  <meta name="description" content="Step a railway junction's interlocking through checking, locking and releasing a route, and see what is holding a train.">
  %SCRIPTS%
  %STYLES%
</head>
<body></body>
</html>
