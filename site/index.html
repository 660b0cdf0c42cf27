<!doctype html>
<html lang="en">
<head>
  <meta charset="utf-8">
  <meta name="viewport" content="width=device-width, initial-scale=1">
  <title>Gene Track Browser</title>
  <meta name="description" content="Zoom along an invented chromosome, change one letter, and see what happens to each protein.">
  %SCRIPTS%
  %STYLES%
</head>
<body></body>
</html>
