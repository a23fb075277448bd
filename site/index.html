<!doctype html>
<html lang="en">
<head>
  <meta charset="utf-8">
  <meta name="viewport" content="width=device-width, initial-scale=1">
  <title>Signed With One Shot</title>
  <meta name="description" content="Draw a figure, and one billiard ball traces it in chalk.">
  %SCRIPTS%
  %STYLES%
</head>
<body></body>
</html>
