# The 3n + 1 game, with its stopping case forgotten
steps(n) = 1 + steps(n / 2) if n mod 2 = 0
steps(n) = 1 + steps(3n + 1) otherwise

steps(5)
