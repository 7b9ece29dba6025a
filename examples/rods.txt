# What's the most that a rod of length 5 can fetch, cut into pieces?
price(1) = 1; price(2) = 5; price(3) = 8; price(4) = 9; price(5) = 10
best(0) = 0
best(n) = max(price(k) + best(n - k) for k = 1 to n)

best(5)
