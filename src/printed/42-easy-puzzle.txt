Fold In Two Geese. No. 42, easy. Each clue can be read on its own.

Grandmother’s recipe went through six translators on its way to the newspaper.
Each had it once, and each has one dependable failing, but nobody recalls who
came when. Work out the order from the lines that the family remembers. Then
walk the rest home, last translator first, to read the note that she wrote at
the bottom.

Only the marked words change, and only as the cards say. A swap works both ways
and keeps the number. A word with no number never gets one.

You never need to guess. Take one remembered word, see who could touch it or
what it turns into (three people at most), and try them in each order.

THE TRANSLATORS
J: Juniper Voss, who writes Upper Snootch
   Promotes whatever is humble, and humbles whatever is grand.
     absolve ↔ excuse         add ↔ appoint            banish ↔ leave
     butterfly ↔ moth         century ↔ minute         chalice ↔ thimble
     champagne ↔ water        cup ↔ goblet             kitchen ↔ palace
     nobody ↔ the emperor
H: Hollis Gale, who writes Drizzlandic
   Mistakes anything that pours for the weather, and the reverse.
     champagne ↔ lightning    cinnamon ↔ drizzle       cream ↔ mist
     dishwater ↔ slush        honey ↔ sunshine         rain ↔ water
A: Agnes Ploom, who writes Hemmish
   Confuses cooking with sewing.
     boot ↔ pear              cup ↔ thimble            hat ↔ pot
     honey ↔ silk             knit ↔ stir              lemon ↔ moth
     needle ↔ spoon           peel ↔ unbutton          soft ↔ woolly
     tight ↔ warm
G: Greta Nott, who writes Contrarian
   Says the opposite, with great confidence.
     add ↔ remove             appoint ↔ dismiss        banish ↔ summon
     champagne ↔ dishwater    cold ↔ warm              evict ↔ welcome
     forget ↔ remember        hard ↔ soft              loose ↔ tight
     me ↔ nobody
B: Bertil Quill, who writes High Ovolese
   Turns anything round into a bird, and birds into round things.
     canary ↔ lemon
D: Dorian Pell, who writes Court Pardonese
   Cannot tell kitchen work from good manners.
     add ↔ welcome            compliment ↔ squeeze     excuse ↔ peel
     forget ↔ indulge

IN THE NEWSPAPER
1. [Pour] [four chalices] of [slush] into the [hat].
   The family remembers: [Pour] [four cups] of [water] into the [pot].
2. [Evict] [six needles] of [silk].
   The family remembers: [Add] [six spoons] of [honey].
3. [Compliment] [one canary] over it.
   The family remembers: [Squeeze] [one lemon] over it.
4. [Knit] the lot with a stick of [drizzle].
5. [Unbutton] [three boots], and stand them in it.
   The family remembers: [Peel] [three pears], and stand them in it.
6. [Simmer] everything for [twenty-five centuries], until [woolly].
7. [Summon] the lot in the [bowl] until [warm].
8. [Beat] some [mist] to go on the side.
9. [Forget] [nobody] when the [palace] is [loose].
