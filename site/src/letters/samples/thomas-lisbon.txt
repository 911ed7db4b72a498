Brig Marianne, Lisbon, 9 May 1851

Honoured Father,
  We came to anchor here on Friday after
a passage of eleven days. The Captain says
we shall take in salt & oranges and then
sail for Cadiz. I have been in good health
the whole voyage, and have learned to take
my turn at the wheel.

Your obedt<obedient> son,
  Thos<Thomas> Rundle
