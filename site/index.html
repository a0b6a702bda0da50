<!doctype html>
<html lang="en">
<head>
  <meta charset="utf-8">
  <meta name="viewport" content="width=device-width, initial-scale=1">
  <title>The Aunts Count Blushes</title>
  <meta name="description" content="A logic puzzle. Seat twelve guests, hear how many couples the aunts saw at each table, and find the secret sweethearts.">
  <link rel="icon" href="/favicon.svg">
  %SCRIPTS%
  %STYLES%
</head>
<body></body>
</html>
