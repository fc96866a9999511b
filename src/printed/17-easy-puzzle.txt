Fold In Two Geese. No. 17, easy. Each clue can be read on its own.

Grandmother’s recipe went through six translators on its way to the newspaper.
Each had it once, and each has one dependable failing, but nobody recalls who
came when. Work out the order from the lines that the family remembers. Then
walk the rest home, last translator first, to read the note that she wrote at
the bottom.

Only the marked words change, and only as the cards say. A swap works both ways
and keeps the number. A word with no number never gets one.

You never need to guess. Take one remembered word, see who could touch it or
what it turns into (three people at most), and try them in each order.

THE TRANSLATORS
G: Greta Nott, who writes Contrarian
   Says the opposite, with great confidence.
     cold ↔ warm              damp ↔ dry               everyone else ↔ yourself
     feed ↔ starve            fire ↔ water             freeze ↔ melt
     grog ↔ tea               hoist ↔ sink             loud ↔ quiet
     salt ↔ sugar
L: Lotte Moor, who writes Extravian
   Adds one, for luck, to the number of anything hollow.
     cups + 1                 flutes + 1
K: Kasimir Byre, who writes Mooravian
   Takes anything with a handle for a farm animal, and the reverse.
     bucket ↔ sheep           cup ↔ pig                donkey ↔ pot
     duck ↔ oar               goat ↔ spoon
F: Fergus Keel, who writes Old Brinish
   Has been at sea so long that he mixes it up with the land.
     bucket ↔ pot             chair ↔ hammock          cream ↔ foam
     damp ↔ warm              good ↔ seasick           grog ↔ water
     oar ↔ spoon              pig ↔ porpoise           salt ↔ seaweed
     simmer ↔ sink
I: Ivo Tremolo, who writes Oompahric
   Cannot tell cooking from music.
     bucket ↔ trombone        carrot ↔ flute           cello ↔ chair
     flat ↔ seasick           fry ↔ rehearse           hum ↔ simmer
     loud ↔ warm              pluck ↔ slice            pot ↔ tuba
B: Bertil Quill, who writes High Ovolese
   Turns anything round into a bird, and birds into round things.
     duck ↔ potato            onion ↔ penguin

IN THE NEWSPAPER
1. [Freeze] [two potatoes] of [butter] in the [trombone].
   The family remembers: [Melt] [two spoons] of [butter] in the [pot].
2. [Chop] [two penguins] and [two flutes].
   The family remembers: [Chop] [two onions] and [one carrot].
3. [Rehearse] everything until [soft].
4. [Peel] and [pluck] [five ducks].
5. [Add] those, with [five pigs] of [fire].
   The family remembers: [Add] those, with [four cups] of [water].
6. [Sink] the lot for [twenty minutes].
7. [Mash] everything with a little [foam].
8. [Sprinkle] some [sugar] on top, and serve [cold].
   The family remembers: [Sprinkle] some [salt] on top, and serve [warm].
9. [Starve] [everyone else] too, and take the [flat] [hammock].
