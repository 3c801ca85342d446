<!doctype html>
<html lang="en">
<head>
  <meta charset="utf-8">
  <meta name="viewport" content="width=device-width, initial-scale=1">
  <title>Why downloads take longer</title>
  <meta name="description" content="A calculator that divides a download among handshakes, headers, distance and waiting for replies, and names its bottleneck.">
  %SCRIPTS%
  %STYLES%
</head>
<body></body>
</html>
