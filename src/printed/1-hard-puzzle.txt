Fold In Two Geese. No. 1, hard. Three deductions have to build on each other.

Grandmother’s recipe went through six translators on its way to the newspaper.
Each had it once, and each has one dependable failing, but nobody recalls who
came when. Work out the order from the lines that the family remembers. Then
walk the rest home, last translator first, to read the note that she wrote at
the bottom.

Only the marked words change, and only as the cards say. A swap works both ways
and keeps the number. A word with no number never gets one.

You never need to guess. Take one remembered word, see who could touch it or
what it turns into (three people at most), and try them in each order.

THE TRANSLATORS
I: Ivo Tremolo, who writes Oompahric
   Cannot tell cooking from music.
     a diva ↔ a mermaid       bell ↔ thimble           bucket ↔ trombone
     butter ↔ rosin           carrot ↔ flute           fry ↔ rehearse
     hum ↔ simmer             last ↔ shrill            loud ↔ warm
     minute ↔ waltz           pot ↔ tuba
F: Fergus Keel, who writes Old Brinish
   Has been at sea so long that he mixes it up with the land.
     a mermaid ↔ a stranger   barrel ↔ bowl            bucket ↔ pot
     cannonball ↔ onion       canvas ↔ velvet          cream ↔ foam
     damp ↔ warm              grog ↔ water             oar ↔ spoon
     plunder ↔ share          salt ↔ seaweed           simmer ↔ sink
A: Agnes Ploom, who writes Hemmish
   Confuses cooking with sewing.
     butter ↔ velvet          carrot ↔ sock            cup ↔ thimble
     duck ↔ mitten            hat ↔ pot                inch ↔ minute
     needle ↔ spoon           peel ↔ unbutton          soft ↔ woolly
     sprinkle ↔ weave         tight ↔ warm
G: Greta Nott, who writes Contrarian
   Says the opposite, with great confidence.
     champagne ↔ dishwater    damp ↔ dry               fasten ↔ unbutton
     fire ↔ water             first ↔ last             freeze ↔ melt
     grog ↔ tea               hard ↔ soft              hoist ↔ sink
     loud ↔ quiet             sandpaper ↔ velvet
J: Juniper Voss, who writes Upper Snootch
   Promotes whatever is humble, and humbles whatever is grand.
     a stranger ↔ an ambassador  anoint ↔ sprinkle        caviar ↔ salt
     century ↔ minute         chalice ↔ thimble        champagne ↔ water
     crown ↔ hat              duck ↔ swan              first ↔ supreme
     inch ↔ league            knight ↔ slice           velvet ↔ wool
B: Bertil Quill, who writes High Ovolese
   Turns anything round into a bird, and birds into round things.
     cannonball ↔ gull        duck ↔ potato            onion ↔ penguin

IN THE NEWSPAPER
1. [Freeze] [two oars] of [wool] in the [trombone].
2. [Chop] [two penguins] and [one sock].
   The family remembers: [Chop] [two onions] and [one carrot].
3. [Rehearse] everything until [hard].
   The family remembers: [Fry] everything until [soft].
4. [Unbutton] and [knight] [five mittens].
   The family remembers: [Peel] and [slice] [five potatoes].
5. [Add] those, with [four bells] of [tea].
   The family remembers: [Add] those, with [four cups] of [water].
6. [Hoist] the lot for [twenty leagues].
7. [Mash] everything with a little [foam].
8. [Weave] some [seaweed] on top, and serve [dry].
9. [Plunder] the [supreme] [barrel] with [a diva].
