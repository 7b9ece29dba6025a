# How many shortest paths cross a grid of 3 by 3 blocks?
paths(x, y) = paths(x - 1, y) + paths(x, y - 1)
paths(x, y) = 1 if x = 0 or y = 0

paths(3, 3)
