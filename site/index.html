<!doctype html>
<html lang="en">
<head>
  <meta charset="utf-8">
  <meta name="viewport" content="width=device-width, initial-scale=1">
  <title>Admirers From Next Century</title>
  <meta name="description" content="Build an invention while visitors from the future spill its secrets.">
  %SCRIPTS%
  %STYLES%
</head>
<body></body>
</html>
