expect wrap(-1) == 3599 and wrap(3600) == 0 and wrap(7250) == 50
expect distance(3500, 100) == 200 and distance(100, 3500) == 200 and distance(0, 1800) == 1800
expect toward(0.0, 1.0) == 0 and toward(2.0, 0.0) == 900 and toward(-1.0, -1.0) == 2250
