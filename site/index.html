<!doctype html>
<html lang="en">
<head>
  <meta charset="utf-8">
  <meta name="viewport" content="width=device-width, initial-scale=1">
  <title>Book Cradle Cutter</title>
  <meta name="description" content="Design a cut-and-fold card cradle that supports a rare book through every page turn of an exhibition.">
  <link rel="icon" href="/icon.svg">
  %SCRIPTS%
  %STYLES%
</head>
<body></body>
</html>
