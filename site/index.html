<!doctype html>
<html lang="en">
<head>
  <meta charset="utf-8">
  <meta name="viewport" content="width=device-width, initial-scale=1">
  <meta name="description" content="A tune that's a road on a stained-glass map, which two hands try to fold in a gale.">
  <title>Road Map in a Gale</title>
  %SCRIPTS%
  %STYLES%
</head>
<body></body>
</html>
