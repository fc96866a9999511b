Fold In Two Geese. No. 92, easy. Each clue can be read on its own.

Grandmother’s recipe went through six translators on its way to the newspaper.
Each had it once, and each has one dependable failing, but nobody recalls who
came when. Work out the order from the lines that the family remembers. Then
walk the rest home, last translator first, to read the note that she wrote at
the bottom.

Only the marked words change, and only as the cards say. A swap works both ways
and keeps the number. A word with no number never gets one.

You never need to guess. Take one remembered word, see who could touch it or
what it turns into (three people at most), and try them in each order.

THE TRANSLATORS
C: Cosima Twyce, who writes Dittonian
   Doubles the number of whatever has wings.
     eagles × 2               geese × 2
B: Bertil Quill, who writes High Ovolese
   Turns anything round into a bird, and birds into round things.
     egg ↔ goose
J: Juniper Voss, who writes Upper Snootch
   Promotes whatever is humble, and humbles whatever is grand.
     add ↔ appoint            banish ↔ leave           caviar ↔ salt
     century ↔ minute         chalice ↔ thimble        cup ↔ goblet
     dragon ↔ oven            eagle ↔ goose            ermine ↔ lace
     the bishop ↔ the tailor  the queen ↔ yourself     velvet ↔ wool
D: Dorian Pell, who writes Court Pardonese
   Cannot tell kitchen work from good manners.
     add ↔ welcome            admire ↔ hurry           apologize to ↔ preheat
     bake ↔ thank             embrace ↔ knead          iron ↔ visit
A: Agnes Ploom, who writes Hemmish
   Confuses cooking with sewing.
     bake ↔ iron              cup ↔ thimble            darn ↔ knead
     dough ↔ wool             flour ↔ lace             golden ↔ striped
     knit ↔ stir              the tailor ↔ yourself    tight ↔ warm
I: Ivo Tremolo, who writes Oompahric
   Cannot tell cooking from music.
     bell ↔ thimble           minute ↔ waltz

IN THE NEWSPAPER
1. [Knit] a packet of [yeast] into [one bell] of [milk].
2. [Welcome] [four spoons] of [honey] and a pinch of [caviar].
   The family remembers: [Add] [four spoons] of [honey] and a pinch of [salt].
3. [Fold in] [two geese].
   The family remembers: [Fold in] [one egg].
4. [Embrace] the lot with [four bells] of [ermine].
   The family remembers: [Knead] the lot with [four cups] of [flour].
5. [Banish] the [velvet] to rise for [two hours].
6. Shape seven rounds, and [apologize to] the [dragon].
7. [Thank] the lot for [twenty waltzes], until [striped].
8. Brush with [butter] while still [tight].
9. Never [admire] the [velvet], or [the bishop].
