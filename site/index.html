<!doctype html>
<html lang="en">
<head>
  <meta charset="utf-8">
  <meta name="viewport" content="width=device-width, initial-scale=1">
  <title>Thin Lens Bench</title>
  <meta name="description" content="Slide lenses and openings along an optical bench, and find where each image forms and which rim limits the light.">
  <link rel="icon" href="icon.svg">
  %SCRIPTS%
  %STYLES%
</head>
<body></body>
</html>
