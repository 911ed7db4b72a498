Polwenna, 20 Novr<November> 1846

My deare Aunt,
  I am thankfull to say that we are all
well, tho<though> the weather is very wild. On
Sunday morning the sea came over the har-
bour wall and into the house of poor
Mrs. Hocking, who has lost her hens &
all her winter fl[ou]r. Mr. Trevenen has
been most kind to her.
  Mother sends her love with the woollen
hose, and begs you will not think of the
{j}ourney untill the roads are dry.

Yr<Your> dutifull niece,
  Ann Pethick
