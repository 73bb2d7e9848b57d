<!doctype html>
<html lang="en">
<head>
  <meta charset="utf-8">
  <meta name="viewport" content="width=device-width, initial-scale=1">
  <title>Road Map in a Gale</title>
  %SCRIPTS%
  %STYLES%
</head>
<body></body>
</html>
