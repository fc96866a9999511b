Fold In Two Geese. No. 46, easy. Each clue can be read on its own.

Grandmother’s recipe went through six translators on its way to the newspaper.
Each had it once, and each has one dependable failing, but nobody recalls who
came when. Work out the order from the lines that the family remembers. Then
walk the rest home, last translator first, to read the note that she wrote at
the bottom.

Only the marked words change, and only as the cards say. A swap works both ways
and keeps the number. A word with no number never gets one.

You never need to guess. Take one remembered word, see who could touch it or
what it turns into (three people at most), and try them in each order.

THE TRANSLATORS
J: Juniper Voss, who writes Upper Snootch
   Promotes whatever is humble, and humbles whatever is grand.
     century ↔ minute         chair ↔ throne           cow ↔ elephant
     cup ↔ goblet             dragon ↔ oven            forgive ↔ pardon
     good ↔ royal             the queen ↔ yourself
G: Greta Nott, who writes Contrarian
   Says the opposite, with great confidence.
     a peasant ↔ the queen    accuse ↔ excuse          blame ↔ forgive
     crumple ↔ iron           dragon ↔ mouse           everyone else ↔ yourself
     fasten ↔ unbutton        feed ↔ starve            good ↔ wicked
     hard ↔ soft              salt ↔ sugar             sandpaper ↔ velvet
K: Kasimir Byre, who writes Mooravian
   Takes anything with a handle for a farm animal, and the reverse.
     cow ↔ pan                cup ↔ pig
D: Dorian Pell, who writes Court Pardonese
   Cannot tell kitchen work from good manners.
     add ↔ welcome            apologize to ↔ preheat   beat ↔ forgive
     congratulate ↔ fry       excuse ↔ peel            pluck ↔ tickle
I: Ivo Tremolo, who writes Oompahric
   Cannot tell cooking from music.
     banjo ↔ pan              beat ↔ conduct           butter ↔ rosin
     castanet ↔ slipper       fry ↔ rehearse           jazzy ↔ wicked
     minute ↔ waltz           pluck ↔ slice            pour ↔ serenade
A: Agnes Ploom, who writes Hemmish
   Confuses cooking with sewing.
     bake ↔ iron              butter ↔ velvet          darn ↔ knead
     dough ↔ wool             oven ↔ wardrobe          pan ↔ slipper
     peel ↔ unbutton          soft ↔ woolly

IN THE NEWSPAPER
1. [Apologize to] the [mouse].
   The family remembers: [Preheat] the [oven].
2. [Darn] [two pigs] of [flour] with half as much [rosin].
   The family remembers: [Knead] [two cups] of [flour] with half as much [butter].
3. Press the [wool] into the [elephant].
4. [Excuse] and [pluck] [four onions].
   The family remembers: [Peel] and [slice] [four onions].
5. [Congratulate] those until [hard], and lay them in.
   The family remembers: [Fry] those until [soft], and lay them in.
6. [Forgive] [three eggs] with [one pig] of [cream].
7. [Welcome] some [sugar], and [serenade] the mixture over.
8. [Iron] the lot for [thirty-five centuries].
9. [Starve] [a peasant] too, and take the [royal] [throne].
