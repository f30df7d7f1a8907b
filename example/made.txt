1 2
