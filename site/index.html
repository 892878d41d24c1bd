<!doctype html>
<html lang="en">
<head>
  <meta charset="utf-8">
  <meta name="viewport" content="width=device-width, initial-scale=1">
  <meta name="description" content="Plan a cycling team's rotation, then watch hills and crosswinds test it.">
  <link rel="icon" href="/icon.svg">
  <title>Turns at the Front</title>
  %SCRIPTS%
  %STYLES%
</head>
<body></body>
</html>
