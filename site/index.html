<!doctype html>
<html lang="en">
<head>
  <meta charset="utf-8">
  <meta name="viewport" content="width=device-width, initial-scale=1">
  <title>Waiting for the Breeze</title>
  <meta name="description" content="A game of winnowing. Pour your grain when the wind is just right, and the husks blow away.">
  <meta name="theme-color" content="#1f1a2e">
  <link rel="icon" href="/icon.svg">
  %SCRIPTS%
  %STYLES%
</head>
<body></body>
</html>
