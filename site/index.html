<!doctype html>
<html lang="en">
<head>
  <meta charset="utf-8">
  <meta name="viewport" content="width=device-width, initial-scale=1">
  <title>Heat Wave Peak Desk</title>
  <meta name="description" content="Forecast a scorching Texas day, and stagger thermostat reductions so that the rebound makes no second peak.">
  %SCRIPTS%
  %STYLES%
</head>
<body></body>
</html>
