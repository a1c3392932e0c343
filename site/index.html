<!doctype html>
<html lang="en">
<head>
  <meta charset="utf-8">
  <meta name="viewport" content="width=device-width, initial-scale=1">
  <meta name="description" content="Tend glassy green globes that already hold their daughters and granddaughters.">
  <meta name="theme-color" content="#030b0e">
  <link rel="icon" href="/icon.svg">
  <title>Daughters Inside Daughters</title>
  %SCRIPTS%
  %STYLES%
</head>
<body></body>
</html>
