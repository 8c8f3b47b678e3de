<!doctype html>
<html lang="en">
<head>
  <meta charset="utf-8">
  <meta name="viewport" content="width=device-width, initial-scale=1">
  <title>Bend Toward the Bar</title>
  <meta name="description" content="A pole vaulting game. Run, plant and swing, and watch her speed pass into the pole and come back as height.">
  <meta name="theme-color" content="#0c1033">
  <link rel="icon" href="/icon.svg">
  %SCRIPTS%
  %STYLES%
</head>
<body></body>
</html>
