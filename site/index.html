<!doctype html>
<html lang="en">
<head>
  <meta charset="utf-8">
  <meta name="viewport" content="width=device-width, initial-scale=1">
  <meta name="description" content="Put a finger in a bubbling spring, and watch the water find another way up through the sand.">
  <meta name="theme-color" content="#0a171c">
  <title>The Dancing Sand Spring</title>
  %SCRIPTS%
  %STYLES%
</head>
<body></body>
</html>
