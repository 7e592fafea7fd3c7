<!doctype html>
<html lang="en">
<head>
  <meta charset="utf-8">
  <meta name="viewport" content="width=device-width, initial-scale=1">
  <title>Completing the Claims Triangle</title>
  <meta name="description" content="Work out an insurer’s claims reserve by the chain ladder method, one step at a time.">
  %SCRIPTS%
  %STYLES%
</head>
<body></body>
</html>
