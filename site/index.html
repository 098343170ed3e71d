<!doctype html>
<html lang="en">
<head>
  <meta charset="utf-8">
  <meta name="viewport" content="width=device-width, initial-scale=1">
  <meta name="description" content="Feed a murky pond, recognize the fish that come back, and work out how many live there.">
  <title>How Many Goldfish</title>
  %SCRIPTS%
  %STYLES%
</head>
<body></body>
</html>
