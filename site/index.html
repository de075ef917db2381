<!doctype html>
<html lang="en">
<head>
  <meta charset="utf-8">
  <meta name="viewport" content="width=device-width, initial-scale=1">
  <title>One Book Leads to Another</title>
  <meta name="description" content="Wander a bookshop by what its regulars loved, and find stepping stones to a book that daunts you.">
  <link rel="icon" href="icon.svg">
  %SCRIPTS%
  %STYLES%
</head>
<body></body>
</html>
