<!doctype html>
<html lang="en">
<head>
  <meta charset="utf-8">
  <meta name="viewport" content="width=device-width, initial-scale=1">
  <title>Space the Fan Blades</title>
  <meta name="description" content="Space the blades of a rotor by eye, then fly a homemade helicopter that shakes with every mistake.">
  <link rel="icon" href="/icon.svg">
  %SCRIPTS%
  %STYLES%
</head>
<body></body>
</html>
