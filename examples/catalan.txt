# How many ways are there to nest 4 pairs of brackets?
C(0) = 1
C(n) = sum(C(k) * C(n - 1 - k) for k = 0 to n - 1)

C(4)
