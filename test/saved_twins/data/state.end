
1377297018 1461 7 2 1247
