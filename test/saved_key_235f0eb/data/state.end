
1796254350 1950 8 2 1417
