<!doctype html>
<html lang="en">
<head>
  <meta charset="utf-8">
  <meta name="viewport" content="width=device-width, initial-scale=1">
  <title>One Candle, Many Selves</title>
  <meta name="description" content="Step both ways at a mirror, then bring your selves back into agreement before their one candle burns down.">
  <link rel="icon" href="/candle.svg">
  %SCRIPTS%
  %STYLES%
</head>
<body></body>
</html>
