# How many ways are there to climb 6 stairs, one or two at a time?
ways(n) = ways(n - 1) + ways(n - 2)
ways(0) = 1
ways(1) = 1

ways(6)
