<!doctype html>
<html lang="en">
<head>
  <meta charset="utf-8">
  <meta name="viewport" content="width=device-width, initial-scale=1">
  <title>Fastest Electric Cruising Speed</title>
  <meta name="description" content="Find the speed at which driving an electric car faster starts to lose more time at chargers than it gains.">
  <link rel="icon" href="/icon.svg">
  %SCRIPTS%
  %STYLES%
</head>
<body></body>
</html>
