<!doctype html>
<html lang="en">
<head>
  <meta charset="utf-8">
  <meta name="viewport" content="width=device-width, initial-scale=1">
  <meta name="theme-color" content="#0b0a18">
  <meta name="description" content="Post twenty videotapes into a bin that you can't see, and judge the pile by ear.">
  <title>The Night Return Slot</title>
  %SCRIPTS%
  %STYLES%
</head>
<body></body>
</html>
