<!doctype html>
<html lang="en">
<head>
  <meta charset="utf-8">
  <meta name="viewport" content="width=device-width, initial-scale=1">
  <title>Fold-down: fit the band to tonight’s desk</title>
  <meta name="description" content="Fold a band’s microphones and instruments into the least painful input list that fits tonight’s mixing desk.">
  <link rel="icon" href="/icon.svg" type="image/svg+xml">
  %SCRIPTS%
  %STYLES%
</head>
<body></body>
</html>
