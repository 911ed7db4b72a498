Polwenna, 2 June 1846

Deare William,
  Your letter came this morning and I
read it to Mother in the garden. The
house is very quiet now you are gone
from home. Mr. Trevenen called about
the rent and stayed an hour.
  The old horse went lame on the road
from the harbour, so Father had to walk
him home in the ~rain~ ^dark^. He is better
today but will never ^again^ draw the cart.
  I hope they feed you well. Write soone
& tell me what sort of house you lodge in.

Yr<Your> loving sister,
  Ann
