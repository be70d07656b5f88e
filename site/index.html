<!doctype html>
<html lang="en">
<head>
  <meta charset="utf-8">
  <meta name="viewport" content="width=device-width, initial-scale=1">
  <title>Upstream and Downstream</title>
  <meta name="description" content="Follow a river's water from its headwaters to the sea, and see who feels a new withdrawal.">
  %SCRIPTS%
  %STYLES%
</head>
<body></body>
</html>
