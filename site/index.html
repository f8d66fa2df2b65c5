<!doctype html>
<html lang="en">
<head>
  <meta charset="utf-8">
  <meta name="viewport" content="width=device-width, initial-scale=1">
  <title>Airways by the Numbers</title>
  <meta name="description" content="A logic puzzle. Draw a branching airway through every cell of a lung.">
  <meta name="theme-color" content="#0d1426">
  <link rel="icon" href="icon.svg">
  %SCRIPTS%
  %STYLES%
</head>
<body></body>
</html>
