<!doctype html>
<html lang="en">
<head>
  <meta charset="utf-8">
  <meta name="viewport" content="width=device-width, initial-scale=1">
  <meta name="description" content="Breed a mate for a snail that coils the wrong way, in a family where every shell follows its mother's genes.">
  <link rel="icon" href="/icon.svg" type="image/svg+xml">
  <title>The Left-Handed Snail</title>
  %SCRIPTS%
  %STYLES%
</head>
<body></body>
</html>
