<!doctype html>
<html lang="en">
<head>
  <meta charset="utf-8">
  <meta name="viewport" content="width=device-width, initial-scale=1">
  <title>Bib Numbers at a Glance</title>
  <meta name="description" content="A number entry drill for race photo taggers, which tells slips of the eyes, the memory and the fingers apart.">
  <link rel="icon" href="/icon.svg">
  %SCRIPTS%
  %STYLES%
</head>
<body></body>
</html>
