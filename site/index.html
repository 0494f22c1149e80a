<!doctype html>
<html lang="en">
<head>
  <meta charset="utf-8">
  <meta name="viewport" content="width=device-width, initial-scale=1">
  <title>Character Web</title>
  <meta name="description" content="A guide to a serial’s characters that shows only what you have watched.">
  %SCRIPTS%
  %STYLES%
</head>
<body></body>
</html>
