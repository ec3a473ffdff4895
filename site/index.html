<!doctype html>
<html lang="en">
<head>
  <meta charset="utf-8">
  <meta name="viewport" content="width=device-width, initial-scale=1">
  <title>A Flock of One Breath</title>
  <meta name="description" content="Herd the three hundred paper birds of one breath around a diver’s body.">
  <link rel="icon" href="/bird.svg">
  %SCRIPTS%
  %STYLES%
</head>
<body></body>
</html>
