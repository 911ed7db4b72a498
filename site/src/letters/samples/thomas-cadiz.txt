Cadiz, 3 July 1851

Honoured Father,
  We lost an a.ch.r in the bay, and the
C.pt..n is ~very angry~ ^much vexed^. If the
wind holds we shall be ho{rn}e by harvest.
I have lea{m}ed a little Spanish on the
#
v.{g}age, and am bringing Mother some or..ges.
Pray save me a |seal torn away| of the h.rv..t cake.

Your obedt<obedient> son,
  Thos<Thomas> Rundle
|in the margin|
My love to Susan.
