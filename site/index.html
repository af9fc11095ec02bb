<!doctype html>
<html lang="en">
<head>
  <meta charset="utf-8">
  <meta name="viewport" content="width=device-width, initial-scale=1">
  <title>The Hole Keeps Growing</title>
  <meta name="description" content="Shoot pucks across a brittle floor, and drop whole islands with your rival on them.">
  <meta name="theme-color" content="#0d0a17">
  <link rel="icon" href="/icon.svg">
  %SCRIPTS%
  %STYLES%
</head>
<body></body>
</html>
