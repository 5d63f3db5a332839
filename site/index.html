<!doctype html>
<html lang="en">
<head>
  <meta charset="utf-8">
  <!-- Without the minimum, a phone that's turned zooms out to fit the old picture, and misreports its size. -->
  <meta name="viewport" content="width=device-width, initial-scale=1, minimum-scale=1">
  <title>The Tapir’s Midnight Snack</title>
  <meta name="description" content="Bite through a tangled dream, and slurp up the nightmares before morning.">
  <meta name="theme-color" content="#0e1033">
  <link rel="icon" href="/icon.svg" type="image/svg+xml">
  %SCRIPTS%
  %STYLES%
</head>
<body></body>
</html>
