Fold In Two Geese. No. 320, hard. Three deductions have to build on each other.

Grandmother’s recipe went through six translators on its way to the newspaper.
Each had it once, and each has one dependable failing, but nobody recalls who
came when. Work out the order from the lines that the family remembers. Then
walk the rest home, last translator first, to read the note that she wrote at
the bottom.

Only the marked words change, and only as the cards say. A swap works both ways
and keeps the number. A word with no number never gets one.

You never need to guess. Take one remembered word, see who could touch it or
what it turns into (three people at most), and try them in each order.

THE TRANSLATORS
G: Greta Nott, who writes Contrarian
   Says the opposite, with great confidence.
     appoint ↔ dismiss        cold ↔ warm              dragon ↔ mouse
     forget ↔ remember        inch ↔ mile              knit ↔ unravel
     loud ↔ quiet             salt ↔ sugar             sandpaper ↔ velvet
     scold ↔ thank
I: Ivo Tremolo, who writes Oompahric
   Cannot tell cooking from music.
     bell ↔ thimble           compose ↔ knit           hour ↔ opera
     jazz ↔ sugar             loud ↔ warm              me ↔ the choir
     oven ↔ piano
J: Juniper Voss, who writes Upper Snootch
   Promotes whatever is humble, and humbles whatever is grand.
     add ↔ appoint            button ↔ pearl           caviar ↔ salt
     century ↔ minute         chalice ↔ thimble        cup ↔ goblet
     dragon ↔ oven            eagle ↔ goose            inch ↔ league
     kitchen ↔ palace         reward ↔ thank           velvet ↔ wool
A: Agnes Ploom, who writes Hemmish
   Confuses eggs with buttons, and cooking with sewing.
     butter ↔ velvet          button ↔ egg             cup ↔ thimble
     darn ↔ knead             dough ↔ wool             flour ↔ lace
     golden ↔ striped         inch ↔ minute            knit ↔ stir
     oven ↔ wardrobe          the choir ↔ the hatter
B: Bertil Quill, who writes High Ovolese
   Turns anything round into a bird, and birds into round things.
     button ↔ hen             egg ↔ goose              peacock ↔ pearl
D: Dorian Pell, who writes Court Pardonese
   Cannot tell kitchen work from good manners.
     add ↔ welcome            bake ↔ thank             forget ↔ indulge
     greet ↔ stir

IN THE NEWSPAPER
1. [Compose] a packet of [yeast] into [one bell] of [milk].
2. [Dismiss] [four spoons] of [honey] and a pinch of [caviar].
3. [Fold in] [one eagle].
   The family remembers: [Fold in] [one egg].
4. [Darn] the lot with [four bells] of [lace].
   The family remembers: [Knead] the lot with [four cups] of [flour].
5. [Leave] the [sandpaper] to rise for [two operas].
6. Shape seven rounds, and [preheat] the [wardrobe].
7. [Scold] the lot for [twenty leagues], until [striped].
   The family remembers: [Bake] the lot for [twenty minutes], until [golden].
8. Brush with [wool] while still [quiet].
   The family remembers: Brush with [butter] while still [warm].
9. [Forget] [the choir] when the [palace] is [quiet].
