<!doctype html>
<html lang="en">
<head>
  <meta charset="utf-8">
  <meta name="viewport" content="width=device-width, initial-scale=1">
  <title>Revolving Stage Rehearsal</title>
  <meta name="description" content="Plan the turns of a revolving stage, and see how actors must walk to cross it or to look still.">
  %SCRIPTS%
  %STYLES%
</head>
<body></body>
</html>
