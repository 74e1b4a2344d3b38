<!doctype html>
<html lang="en" class="light">
<head>
  <meta charset="utf-8">
  <meta name="viewport" content="width=device-width, initial-scale=1">
  <title>The Other Person’s Suitcase</title>
  %SCRIPTS%
  %STYLES%
</head>
<body></body>
</html>
