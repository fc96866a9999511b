Fold In Two Geese. No. 2, medium. One deduction has to build on another.

Grandmother’s recipe went through six translators on its way to the newspaper.
Each had it once, and each has one dependable failing, but nobody recalls who
came when. Work out the order from the lines that the family remembers. Then
walk the rest home, last translator first, to read the note that she wrote at
the bottom.

Only the marked words change, and only as the cards say. A swap works both ways
and keeps the number. A word with no number never gets one.

You never need to guess. Take one remembered word, see who could touch it or
what it turns into (three people at most), and try them in each order.

THE TRANSLATORS
I: Ivo Tremolo, who writes Oompahric
   Cannot tell cooking from music.
     beat ↔ conduct           bell ↔ thimble           compose ↔ knit
     cymbal ↔ plate           hail ↔ percussion        minute ↔ waltz
     play ↔ use               pluck ↔ slice            pour ↔ serenade
J: Juniper Voss, who writes Upper Snootch
   Promotes whatever is humble, and humbles whatever is grand.
     add ↔ appoint            angel ↔ pigeon           button ↔ pearl
     chalice ↔ thimble        dragon ↔ oven            eagle ↔ goose
     ermine ↔ lace            good ↔ royal             marble ↔ snow
     reward ↔ thank           the bishop ↔ the tailor
A: Agnes Ploom, who writes Hemmish
   Confuses eggs with buttons, and cooking with sewing.
     bake ↔ iron              butter ↔ velvet          button ↔ egg
     cup ↔ thimble            flour ↔ lace             knit ↔ stir
     needle ↔ spoon           oven ↔ wardrobe          the tailor ↔ yourself
D: Dorian Pell, who writes Court Pardonese
   Cannot tell kitchen work from good manners.
     add ↔ welcome            bake ↔ thank             borrow ↔ use
     curtsy to ↔ slice        entertain ↔ play         greet ↔ stir
     iron ↔ visit             melt ↔ serenade
H: Hollis Gale, who writes Drizzlandic
   Mistakes anything that pours for the weather, and the reverse.
     flour ↔ snow             hail ↔ sugar
B: Bertil Quill, who writes High Ovolese
   Turns anything round into a bird, and birds into round things.
     button ↔ hen             cymbal ↔ finch           egg ↔ goose
     peacock ↔ pearl          pelican ↔ plate          pigeon ↔ plum

IN THE NEWSPAPER
1. [Preheat] the [wardrobe].
2. [Conduct] [eight needles] of [velvet] until pale.
3. [Knit] the lot with [one chalice] of [percussion].
   The family remembers: [Stir] the lot with [one cup] of [sugar].
4. [Fold in] [two hens].
   The family remembers: [Fold in] [two eggs].
5. [Appoint] [one chalice] of self-raising [marble].
   The family remembers: [Add] [one cup] of self-raising [flour].
6. [Melt] the mixture into the [pan].
   The family remembers: [Pour] the mixture into the [pan].
7. [Pluck] [six angels] over the top.
8. [Visit] the lot for [fifty waltzes], until [golden].
9. [Entertain] the [royal] [finch], even for [the bishop].
