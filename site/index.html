<!doctype html>
<html lang="en">
<head>
  <meta charset="utf-8">
  <meta name="viewport" content="width=device-width, initial-scale=1">
  <meta name="description" content="Match the ghost colors that your eyes make, and get a landscape painted for them.">
  <title>Colors That Are Not There</title>
  %SCRIPTS%
  %STYLES%
</head>
<body></body>
</html>
