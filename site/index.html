<!doctype html>
<html lang="en">
<head>
  <meta charset="utf-8">
  <meta name="viewport" content="width=device-width, initial-scale=1">
  <title>The Computer Says Twelve</title>
  <meta name="description" content="A shop game about stock records that drift from the truth, and when counting is worth the wages.">
  %SCRIPTS%
  %STYLES%
</head>
<body></body>
</html>
