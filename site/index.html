<!doctype html>
<html lang="en">
<head>
  <meta charset="utf-8">
  <meta name="viewport" content="width=device-width, initial-scale=1">
  <meta name="description" content="Tape a torn railway timetable back together, and use its times to break an alibi.">
  <link rel="icon" href="/icon.svg">
  <title>The Torn Timetable</title>
  %SCRIPTS%
  %STYLES%
</head>
<body></body>
</html>
