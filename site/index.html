<!doctype html>
<html lang="en">
<head>
  <meta charset="utf-8">
  <meta name="viewport" content="width=device-width, initial-scale=1">
  <title>Five Lines at Once</title>
  <meta name="description" content="A game of five queues, with a coach that measures how urgent each little fight is.">
  %SCRIPTS%
  %STYLES%
</head>
<body></body>
</html>
