<!doctype html>
<html lang="en">
<head>
  <meta charset="utf-8">
  <meta name="viewport" content="width=device-width, initial-scale=1">
  <meta name="description" content="A logic puzzle. Complete two maps of teapots, and trace the round of a burglar who improves each one that he moves.">
  <meta name="theme-color" content="#141a36">
  <title>The Improving Thief</title>
  <link rel="icon" href="/teapot.svg">
  %SCRIPTS%
  %STYLES%
</head>
<body></body>
</html>
