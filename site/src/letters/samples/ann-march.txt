Polwenna, 14 March 1847

My deare Sister,
  I recd<received> yr<your> kind letter on Tuesday
& was ~glad~ ^thankfull^ to heare of you.
Father has sold the old ho..e to Mr.
Tre{v}e..n for ~four~ ^three^ pounds. The wea-
ther has been so bad that no boat has
left the h..b..r since Xmas<Christmas>, and the
men are all at ho{rn}e with nothing to do.
  Little Jenny is much b[ett]er of her cough
& asks every mo{m}ing when you will
come to us. ~Do not tell Mother that~
She has a new b.nn.t. Pray write soone.

Yr<Your> affecte<affectionate> sister,
  Ann Pethick
