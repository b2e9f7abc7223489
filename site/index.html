<!doctype html>
<html lang="en">
<head>
  <meta charset="utf-8">
  <meta name="viewport" content="width=device-width, initial-scale=1">
  <title>Teacups and the Pile Driver</title>
  <meta name="description" content="Swing a ton of iron onto a café's springy floor, and let the ripples hop each teacup onto a saucer.">
  <link rel="icon" href="icon.svg">
  %SCRIPTS%
  %STYLES%
</head>
<body></body>
</html>
