Fold In Two Geese. No. 67, easy. Each clue can be read on its own.

Grandmother’s recipe went through six translators on its way to the newspaper.
Each had it once, and each has one dependable failing, but nobody recalls who
came when. Work out the order from the lines that the family remembers. Then
walk the rest home, last translator first, to read the note that she wrote at
the bottom.

Only the marked words change, and only as the cards say. A swap works both ways
and keeps the number. A word with no number never gets one.

You never need to guess. Take one remembered word, see who could touch it or
what it turns into (three people at most), and try them in each order.

THE TRANSLATORS
A: Agnes Ploom, who writes Hemmish
   Confuses cooking with sewing.
     boot ↔ pear              cup ↔ thimble            hat ↔ pot
     honey ↔ silk             inch ↔ minute            knit ↔ stir
     needle ↔ spoon           the choir ↔ the hatter
H: Hollis Gale, who writes Drizzlandic
   Mistakes anything that pours for the weather, and the reverse.
     cinnamon ↔ drizzle       cream ↔ mist             honey ↔ sunshine
     rain ↔ water
I: Ivo Tremolo, who writes Oompahric
   Cannot tell cooking from music.
     beat ↔ conduct           bell ↔ thimble           bowl ↔ drum
     canary ↔ piccolo         compose ↔ knit           me ↔ the choir
     minute ↔ waltz           pot ↔ tuba               pour ↔ serenade
     ragtime ↔ rain
L: Lotte Moor, who writes Extravian
   Adds one, for luck, to the number of just these hollow things.
     bells + 1                boots + 1                bowls + 1
     cups + 1                 drums + 1                thimbles + 1
B: Bertil Quill, who writes High Ovolese
   Turns anything round into a bird, and birds into round things.
     canary ↔ lemon           cymbal ↔ finch           drum ↔ linnet
     pigeon ↔ plum
E: Edda Murn, who writes Low Mumbric
   Listens through the wall, and writes down something that rhymes.
     a friar ↔ the choir      beat ↔ greet             beetle ↔ needle
     blame ↔ tame             bowl ↔ mole              cold ↔ old
     drum ↔ plum              finch ↔ inch             honey ↔ money
     kick ↔ lick              knit ↔ split             linnet ↔ minute

IN THE NEWSPAPER
1. [Serenade] [five thimbles] of [rain] into the [tuba].
   The family remembers: [Pour] [four cups] of [water] into the [pot].
2. [Add] [six needles] of [sunshine].
   The family remembers: [Add] [six spoons] of [honey].
3. [Squeeze] [one piccolo] over it.
   The family remembers: [Squeeze] [one lemon] over it.
4. [Knit] the lot with a stick of [drizzle].
5. [Peel] [four boots], and stand them in it.
   The family remembers: [Peel] [three pears], and stand them in it.
6. [Simmer] everything for [twenty-five waltzes], until [soft].
7. [Leave] the lot in the [plum] until [old].
8. [Conduct] some [mist] to go on the side.
9. [Kick] the [needle], and [tame] [a friar].
