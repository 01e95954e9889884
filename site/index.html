<!doctype html>
<html lang="en">
<head>
  <meta charset="utf-8">
  <meta name="viewport" content="width=device-width, initial-scale=1">
  <title>Bee in the Extractor</title>
  <meta name="description" content="Hop a sticky-winged bee between the combs of a spinning honey drum, where outward is down and every jump curves.">
  <link rel="icon" href="/icon.svg">
  %SCRIPTS%
  %STYLES%
</head>
<body></body>
</html>
