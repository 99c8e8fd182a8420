<!doctype html>
<html lang="en">
<head>
  <meta charset="utf-8">
  <meta name="viewport" content="width=device-width, initial-scale=1">
  <title>Rabbit into Crocodile</title>
  <meta name="description" content="Steer a cloud through layers of wind until the children below agree that it looks like another animal.">
  %SCRIPTS%
  %STYLES%
</head>
<body></body>
</html>
