<!doctype html>
<html lang="en" class="dark">
<head>
  <meta charset="utf-8">
  <meta name="viewport" content="width=device-width, initial-scale=1">
  <title>The Crab’s Living Wardrobe</title>
  <meta name="description" content="Offer a decorator crab sponges and seaweeds, and see which she carries over when she molts.">
  <link rel="icon" href="/icon.svg">
  %SCRIPTS%
  %STYLES%
</head>
<body></body>
</html>
