<!doctype html>
<html lang="en">
<head>
  <meta charset="utf-8">
  <meta name="viewport" content="width=device-width, initial-scale=1">
  <meta name="description" content="Finds where new windows overlook the neighbors, and the smallest change that restores their privacy.">
  <title>Windows and Privacy Screens</title>
  %SCRIPTS%
  %STYLES%
</head>
<body></body>
</html>
