Fold In Two Geese. The answer to No. 75, medium.

THE ORDER
Hollis, Edda, Dorian, Juniper, Kasimir, Milo

HOW TO FIND IT
- In line 4, “knead” became “embrace”. Only D and E could touch it, and it only
  works as ED. So E is before D.
- In line 4, “six spoons” became “twenty-four goats”. Only K and M could touch
  it, and it only works as KM. So K is before M.
- In line 5, “pan” became “cow”. Only E, J and K could touch it, and it only
  works as JEK or EJK. So E is before K and J is before K.
- In line 8, “bake” became “reward”. Only D and J could touch it, and it only
  works as DJ. So D is before J.
- In line 4, “water” came out unchanged. Only E, H and J could touch it, and it
  only works as HEJ or JEH. By now we know that E is before J. So H is before E.

WALKING THE NOTE HOME
shave → save (E)
vast → last (E)
fleece → piece (E)
the duke → a ranger (J) → a stranger (E)

GRANDMOTHER’S APPLE PIE
1. Preheat the oven.
2. Sift three cups of flour into the bowl.
3. Rub in one cup of cold butter.
4. Knead the lot with six spoons of water.
5. Line the pan with most of the dough.
6. Peel and slice seven apples to fill it.
7. Add plenty of sugar, and a lattice of the rest.
8. Bake the lot for one hour.
9. Always save the last piece for a stranger.
