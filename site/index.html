<!doctype html>
<html lang="en">
<head>
  <meta charset="utf-8">
  <meta name="viewport" content="width=device-width, initial-scale=1">
  <meta name="description" content="Step through a checkout’s messages, and see how one order became two charges.">
  <title>Was It Charged Twice</title>
  %SCRIPTS%
  %STYLES%
</head>
<body></body>
</html>
