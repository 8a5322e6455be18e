<!doctype html>
<html lang="en">
<head>
  <meta charset="utf-8">
  <meta name="viewport" content="width=device-width, initial-scale=1">
  <title>A Guinea Pig’s Cowlicks</title>
  <meta name="description" content="Breed and groom guinea pigs whose inherited whorls give every coat its own crests, partings and tangles.">
  <link rel="icon" href="/whorl.svg">
  %SCRIPTS%
  %STYLES%
</head>
<body></body>
</html>
