<!doctype html>
<html lang="en">
<head>
  <meta charset="utf-8">
  <meta name="viewport" content="width=device-width, initial-scale=1">
  <title>Locking Horns</title>
  <meta name="description" content="Send one word against a whole herd of rivals, in shoving matches decided letter by letter.">
  <meta name="theme-color" content="#231715">
  <link rel="icon" href="/icon.svg">
  %SCRIPTS%
  %STYLES%
</head>
<body></body>
</html>
