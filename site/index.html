<!doctype html>
<html lang="en">
<head>
  <meta charset="utf-8">
  <meta name="viewport" content="width=device-width, initial-scale=1">
  <meta name="description" content="Flip a water bottle from the kitchen floor to the top of the refrigerator.">
  <title>Flip the Bottle Upstairs</title>
  %SCRIPTS%
  %STYLES%
</head>
<body></body>
</html>
