Fold In Two Geese. The answer to No. 1, hard.

THE ORDER
Bertil, Fergus, Greta, Agnes, Ivo, Juniper

HOW TO FIND IT
- In line 2, “two onions” became “two penguins”. Only B and F could touch it,
  and it only works as BF. So B is before F.
- In line 2, “one carrot” became “one sock”. Only A and I could touch it, and it
  only works as AI. So A is before I.
- In line 3, “soft” became “hard”. Only A and G could touch it, and it only
  works as GA. So G is before A.
- In line 4, “five potatoes” became “five mittens”. Only A, B and J could touch
  it, and it only works as JBA or BAJ. So B is before A.
- In line 5, “water” became “tea”. Only F, G and J could touch it, and it only
  works as FGJ or FJG. So F is before G and F is before J.
- In line 4, “five potatoes” became “five mittens”. Only A, B and J could touch
  it, and it only works as JBA or BAJ. By now we know that B is before J. So A
  is before J.
- In line 5, “four cups” became “four bells”. Only A, I and J could touch it,
  and it only works as AIJ or JAI. By now we know that A is before J. So I is
  before J.

WALKING THE NOTE HOME
plunder → share (F)
supreme → first (J) → last (G)
barrel → bowl (F)
a diva → a mermaid (I) → a stranger (F)

GRANDMOTHER’S POTATO SOUP
1. Melt two spoons of butter in the pot.
2. Chop two onions and one carrot.
3. Fry everything until soft.
4. Peel and slice five potatoes.
5. Add those, with four cups of water.
6. Simmer the lot for twenty minutes.
7. Mash everything with a little cream.
8. Sprinkle some salt on top, and serve warm.
9. Share the last bowl with a stranger.
