// Grandmother's recipes and notes. They're written by hand, so that each one can be cooked.
import ./lines { Line, line }

pub table Dish  | title: Str {
  plum_cake     | "Plum Cake"
  apple_pie     | "Apple Pie"
  potato_soup   | "Potato Soup"
  pancakes      | "Lemon Pancakes"
  honey_buns    | "Honey Buns"
  walnut_loaf   | "Walnut Loaf"
  onion_tart    | "Onion Tart"
  poached_pears | "Poached Pears"
}

pub table Note   | source: Str {
  warm_end       | "[keep] the [warm] [end] for [yourself]."
  last_piece     | "Always [save] the [last] [piece] for [a stranger]."
  burnt_piece    | "[leave] the [burnt] [piece] for [me]."
  good_plate     | "[use] the [good] [plate], even for [yourself]."
  forgive        | "[forgive] [your sister] while the [oven] is still [warm]."
  open_door      | "[leave] the [door] [open] for [your sister]."
  lick_the_spoon | "[lick] the [spoon], and [blame] [me]."
  never_hurry    | "Never [hurry] the [dough], or [yourself]."
  remember_me    | "[remember] [me] when the [kitchen] is [warm]."
  good_chair     | "[feed] [yourself] too, and take the [good] [chair]."
  go_easy        | "Go easy on the [salt], the [sugar] and [yourself]."
  share_the_last | "[share] the [last] [bowl] with [a stranger]."
}

// The notes that suit this dish, since soup has no warm end.
table Dish.notes(self) -> List<Note> {
  :plum_cake     => [:last_piece, :lick_the_spoon, :good_plate, :forgive]
  :apple_pie     => [:last_piece, :burnt_piece, :remember_me, :open_door]
  :potato_soup   => [:share_the_last, :good_chair, :open_door, :remember_me]
  :pancakes      => [:burnt_piece, :good_chair, :go_easy, :good_plate]
  :honey_buns    => [:never_hurry, :forgive, :remember_me, :go_easy]
  :walnut_loaf   => [:warm_end, :never_hurry, :forgive, :last_piece]
  :onion_tart    => [:warm_end, :burnt_piece, :good_chair, :open_door]
  :poached_pears => [:lick_the_spoon, :share_the_last, :good_plate, :remember_me]
}

// The fixed wording never names the dish, which is part of the answer.
fn Dish.method(self) -> Str {
  match self {
    :plum_cake => """
      [preheat] the [oven].
      [beat] [8 spoon] of [butter] until pale.
      [stir] the lot with [1 cup] of [sugar].
      [fold in] [2 egg].
      [add] [1 cup] of self-raising [flour].
      [pour] the mixture into the [pan].
      [slice] [6 plum] over the top.
      [bake] the lot for [50 minute], until [golden].
      """
    :apple_pie => """
      [preheat] the [oven].
      [sift] [3 cup] of [flour] into the [bowl].
      Rub in [1 cup] of [cold] [butter].
      [knead] the lot with [6 spoon] of [water].
      Line the [pan] with most of the [dough].
      [peel] and [slice] [7 apple] to fill it.
      [add] plenty of [sugar], and a lattice of the rest.
      [bake] the lot for [1 hour].
      """
    :potato_soup => """
      [melt] [2 spoon] of [butter] in the [pot].
      [chop] [2 onion] and [1 carrot].
      [fry] everything until [soft].
      [peel] and [slice] [5 potato].
      [add] those, with [4 cup] of [water].
      [simmer] the lot for [20 minute].
      [mash] everything with a little [cream].
      [sprinkle] some [salt] on top, and serve [warm].
      """
    :pancakes => """
      [sift] [1 cup] of [flour] into the [bowl].
      [fold in] [2 egg].
      [beat] the lot with [1 cup] of [milk].
      [leave] the batter for [30 minute].
      [melt] a little [butter] in the [pan].
      [fry] [3 spoon] at a time, until [golden].
      [squeeze] [1 lemon] over the stack.
      [sprinkle] some [sugar] on top, and serve [warm].
      """
    :honey_buns => """
      [stir] a packet of [yeast] into [1 cup] of [milk].
      [add] [4 spoon] of [honey] and a pinch of [salt].
      [fold in] [1 egg].
      [knead] the lot with [4 cup] of [flour].
      [leave] the [dough] to rise for [2 hour].
      Shape seven rounds, and [preheat] the [oven].
      [bake] the lot for [20 minute], until [golden].
      Brush with [butter] while still [warm].
      """
    :walnut_loaf => """
      [stir] a packet of [yeast] into [2 cup] of [water].
      [add] [5 cup] of [flour] and a little [salt].
      [knead] the [dough] until [soft].
      [chop] [12 walnut], and work them in.
      [leave] the lot in the [bowl] for [2 hour].
      [preheat] the [oven].
      Shape it long, and [slice] the top three times.
      [bake] the lot for [40 minute], until [golden].
      """
    :onion_tart => """
      [preheat] the [oven].
      [knead] [2 cup] of [flour] with half as much [butter].
      Press the [dough] into the [pan].
      [peel] and [slice] [4 onion].
      [fry] those until [soft], and lay them in.
      [beat] [3 egg] with [1 cup] of [cream].
      [add] some [salt], and [pour] the mixture over.
      [bake] the lot for [35 minute].
      """
    :poached_pears => """
      [pour] [4 cup] of [water] into the [pot].
      [add] [6 spoon] of [honey].
      [squeeze] [1 lemon] over it.
      [stir] the lot with a stick of [cinnamon].
      [peel] [3 pear], and stand them in it.
      [simmer] everything for [25 minute], until [soft].
      [leave] the lot in the [bowl] until [cold].
      [beat] some [cream] to go on the side.
      """
  }
}

pub data Recipe { dish: Dish, note: Note }

pub fn Recipe.method_lines(self) -> List<Line> {
  @dish.method().lines().map(source => line(source))
}

pub fn Recipe.note_line(self) -> Line { line(@note.source) }

// The method, and then the note at the bottom.
pub fn Recipe.lines(self) -> List<Line> { @method_lines() + [@note_line()] }

pub const recipes: List<Recipe> =
  Dish.all.flat_map(dish => dish.notes().map(note => Recipe { dish, note }))
