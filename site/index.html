<!doctype html>
<html lang="en">
<head>
  <meta charset="utf-8">
  <meta name="viewport" content="width=device-width, initial-scale=1">
  <title>Samoan Course Word Book</title>
  <meta name="description" content="A register of words, sentences and lessons for the volunteers who build a Samoan course.">
  <link rel="icon" href="/flower.svg">
  %SCRIPTS%
  %STYLES%
</head>
<body></body>
</html>
