Fold In Two Geese. The answer to No. 92, easy.

THE ORDER
Dorian, Agnes, Ivo, Juniper, Bertil, Cosima

HOW TO FIND IT
- In line 2, “add” became “welcome”. Only D and J could touch it, and it only
  works as DJ. So D is before J.
- In line 3, “one egg” became “two geese”. Only B, C and J could touch it, and
  it only works as JBC. So J is before B and B is before C.
- In line 4, “knead” became “embrace”. Only A and D could touch it, and it only
  works as DA. So D is before A.
- In line 4, “four cups” became “four bells”. Only A, I and J could touch it,
  and it only works as AIJ. So A is before I and I is before J.

WALKING THE NOTE HOME
admire → hurry (D)
velvet → wool (J) → dough (A)
the bishop → the tailor (J) → yourself (A)

GRANDMOTHER’S HONEY BUNS
1. Stir a packet of yeast into one cup of milk.
2. Add four spoons of honey and a pinch of salt.
3. Fold in one egg.
4. Knead the lot with four cups of flour.
5. Leave the dough to rise for two hours.
6. Shape seven rounds, and preheat the oven.
7. Bake the lot for twenty minutes, until golden.
8. Brush with butter while still warm.
9. Never hurry the dough, or yourself.
