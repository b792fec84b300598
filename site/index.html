<!doctype html>
<html lang="en">
<head>
  <meta charset="utf-8">
  <meta name="viewport" content="width=device-width, initial-scale=1">
  <meta name="description" content="Two crabs race to a sandwich, on two chimneys that share one hot spring.">
  <title>Sit on the Vent</title>
  %SCRIPTS%
  %STYLES%
</head>
<body></body>
</html>
