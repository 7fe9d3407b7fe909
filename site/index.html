<!doctype html>
<html lang="en">
<head>
  <meta charset="utf-8">
  <meta name="viewport" content="width=device-width, initial-scale=1">
  <title>Paint on the Spin</title>
  <meta name="description" content="Drip paint onto a whirling card and watch it break into rays, or sketch the rays you want and get the drips.">
  <link rel="icon" href="/icon.svg">
  %SCRIPTS%
  %STYLES%
</head>
<body></body>
</html>
