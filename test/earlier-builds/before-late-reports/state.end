
4040339550 7707 15 2 4277
