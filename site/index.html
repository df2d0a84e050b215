<!doctype html>
<html lang="en">
<head>
  <meta charset="utf-8">
  <meta name="viewport" content="width=device-width, initial-scale=1">
  <title>Smitten With the Coat Rack</title>
  <meta name="description" content="Spill a love potion as the guests mill past, until the whole party is one dancing ring.">
  <link rel="icon" href="/heart.svg">
  %SCRIPTS%
  %STYLES%
</head>
<body></body>
</html>
