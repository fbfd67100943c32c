import ./helpers { at_least, everyone }

expect at_least(Fraction(95, 100)).needed(20) == 19
expect at_least(Fraction(95, 100)).needed(19) == 19
expect at_least(Fraction(28, 100)).needed(25) == 7  // In floating point, it's just over 7.
expect at_least(Fraction(1, 1_000_000)).needed(1) == 1
expect everyone.needed(1 << 56) == 1 << 56

expect everyone.hardest_needs([20, 100, 50]) == [Need { needed: 100, spare: 0 }]

expect at_least(Fraction(95, 100)).hardest_needs([5, 19, 20, 39])
  == [Need { needed: 38, spare: 1 }, Need { needed: 19, spare: 0 }]
