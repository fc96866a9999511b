Fold In Two Geese. No. 482, easy. Each clue can be read on its own.

Grandmother’s recipe went through six translators on its way to the newspaper.
Each had it once, and each has one dependable failing, but nobody recalls who
came when. Work out the order from the lines that the family remembers. Then
walk the rest home, last translator first, to read the note that she wrote at
the bottom.

Only the marked words change, and only as the cards say. A swap works both ways
and keeps the number. A word with no number never gets one.

You never need to guess. Take one remembered word, see who could touch it or
what it turns into (three people at most), and try them in each order.

THE TRANSLATORS
I: Ivo Tremolo, who writes Oompahric
   Cannot tell cooking from music.
     banjo ↔ pan              cymbal ↔ plate           jazz ↔ sugar
     minute ↔ waltz           play ↔ use               pluck ↔ slice
     pour ↔ serenade          the admiral ↔ the maestro
H: Hollis Gale, who writes Drizzlandic
   Mistakes anything that pours for the weather, and the reverse.
     flour ↔ snow             hail ↔ sugar             sand ↔ sleet
J: Juniper Voss, who writes Upper Snootch
   Promotes whatever is humble, and humbles whatever is grand.
     angel ↔ pigeon           cup ↔ goblet             eagle ↔ goose
     forgive ↔ pardon         gold ↔ sand              good ↔ royal
     marble ↔ snow
D: Dorian Pell, who writes Court Pardonese
   Cannot tell kitchen work from good manners.
     accompany ↔ row          apologize to ↔ preheat   beat ↔ forgive
     borrow ↔ use             curtsy to ↔ slice        pluck ↔ tickle
F: Fergus Keel, who writes Old Brinish
   Has been at sea so long that he mixes it up with the land.
     albatross ↔ goose        boat ↔ pan               flour ↔ sand
     golden ↔ rusty           good ↔ seasick           gull ↔ pigeon
     oar ↔ spoon              row ↔ stir               the admiral ↔ yourself
B: Bertil Quill, who writes High Ovolese
   Turns anything round into a bird, and birds into round things.
     cymbal ↔ finch           egg ↔ goose              pelican ↔ plate
     pigeon ↔ plum

IN THE NEWSPAPER
1. [Apologize to] the [oven].
2. [Pardon] [eight oars] of [butter] until pale.
   The family remembers: [Beat] [eight spoons] of [butter] until pale.
3. [Accompany] the lot with [one goblet] of [hail].
   The family remembers: [Stir] the lot with [one cup] of [sugar].
4. [Fold in] [two geese].
5. [Add] [one goblet] of self-raising [sleet].
   The family remembers: [Add] [one cup] of self-raising [flour].
6. [Serenade] the mixture into the [boat].
7. [Tickle] [six pigeons] over the top.
   The family remembers: [Slice] [six plums] over the top.
8. [Bake] the lot for [fifty waltzes], until [rusty].
9. [Play] the [seasick] [finch], even for [the maestro].
