Fold In Two Geese. No. 10, easy. Each clue can be read on its own.

Grandmother’s recipe went through six translators on its way to the newspaper.
Each had it once, and each has one dependable failing, but nobody recalls who
came when. Work out the order from the lines that the family remembers. Then
walk the rest home, last translator first, to read the note that she wrote at
the bottom.

Only the marked words change, and only as the cards say. A swap works both ways
and keeps the number. A word with no number never gets one.

You never need to guess. Take one remembered word, see who could touch it or
what it turns into (three people at most), and try them in each order.

THE TRANSLATORS
A: Agnes Ploom, who writes Hemmish
   Confuses cooking with sewing.
     boot ↔ pear              honey ↔ silk             inch ↔ minute
     knit ↔ stir              lemon ↔ moth             needle ↔ spoon
     peel ↔ unbutton          tight ↔ warm
G: Greta Nott, who writes Contrarian
   Says the opposite, with great confidence.
     appoint ↔ dismiss        boot ↔ hat               fetch ↔ leave
     fire ↔ water             forget ↔ remember        hard ↔ soft
     hovel ↔ palace           knit ↔ unravel           loose ↔ tight
K: Kasimir Byre, who writes Mooravian
   Takes anything with a handle for a farm animal, and the reverse.
     cup ↔ pig                donkey ↔ pot             goat ↔ spoon
H: Hollis Gale, who writes Drizzlandic
   Mistakes anything that pours for the weather, and the reverse.
     cinnamon ↔ drizzle       cream ↔ mist             honey ↔ sunshine
     rain ↔ water
J: Juniper Voss, who writes Upper Snootch
   Promotes whatever is humble, and humbles whatever is grand.
     add ↔ appoint            banish ↔ leave           butterfly ↔ moth
     century ↔ minute         cup ↔ goblet             inch ↔ league
     kitchen ↔ palace
I: Ivo Tremolo, who writes Oompahric
   Cannot tell cooking from music.
     bowl ↔ drum              compose ↔ knit           hum ↔ simmer
     loud ↔ warm              me ↔ the choir           minute ↔ waltz
     pot ↔ tuba               pour ↔ serenade          remember ↔ whistle

IN THE NEWSPAPER
1. [Serenade] [four pigs] of [fire] into the [donkey].
   The family remembers: [Pour] [four cups] of [water] into the [pot].
2. [Dismiss] [six goats] of [sunshine].
   The family remembers: [Add] [six spoons] of [honey].
3. [Squeeze] [one moth] over it.
4. [Knit] the lot with a stick of [drizzle].
5. [Unbutton] [three boots], and stand them in it.
6. [Hum] everything for [twenty-five waltzes], until [hard].
   The family remembers: [Simmer] everything for [twenty-five minutes], until [soft].
7. [Banish] the lot in the [drum] until [cold].
8. [Beat] some [mist] to go on the side.
   The family remembers: [Beat] some [cream] to go on the side.
9. [Whistle] [the choir] when the [hovel] is [loud].
