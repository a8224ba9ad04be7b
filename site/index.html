<!doctype html>
<html lang="en">
<head>
  <meta charset="utf-8">
  <meta name="viewport" content="width=device-width, initial-scale=1">
  <meta name="description" content="Finance a giraffe’s walk to Paris with rumors that travel ahead of her.">
  <title>Word of the Giraffe</title>
  %SCRIPTS%
  %STYLES%
</head>
<body></body>
</html>
