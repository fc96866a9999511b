// The words that translators can get wrong.

// A word is only ever mistaken for another of its kind, so that nonsense stays grammatical.
pub type Kind = action | thing | stuff | quality | person

// A word is spelled like its name, so no two words can look alike on the page.
pub table Word | kind: Kind {
  // Grandmother's own words
  add          | :action
  bake         | :action
  beat         | :action
  blame        | :action
  chop         | :action
  feed         | :action
  fold_in      | :action
  forgive      | :action
  fry          | :action
  hurry        | :action
  keep         | :action
  knead        | :action
  leave        | :action
  lick         | :action
  mash         | :action
  melt         | :action
  peel         | :action
  pour         | :action
  preheat      | :action
  remember     | :action
  save         | :action
  share        | :action
  sift         | :action
  simmer       | :action
  slice        | :action
  sprinkle     | :action
  squeeze      | :action
  stir         | :action
  use          | :action
  apple        | :thing
  bowl         | :thing
  carrot       | :thing
  chair        | :thing
  cup          | :thing
  door         | :thing
  egg          | :thing
  end          | :thing
  hour         | :thing
  kitchen      | :thing
  lemon        | :thing
  minute       | :thing
  onion        | :thing
  oven         | :thing
  pan          | :thing
  pear         | :thing
  piece        | :thing
  plate        | :thing
  plum         | :thing
  pot          | :thing
  potato       | :thing
  spoon        | :thing
  walnut       | :thing
  butter       | :stuff
  cinnamon     | :stuff
  cream        | :stuff
  dough        | :stuff
  flour        | :stuff
  honey        | :stuff
  milk         | :stuff
  salt         | :stuff
  sugar        | :stuff
  water        | :stuff
  yeast        | :stuff
  burnt        | :quality
  cold         | :quality
  golden       | :quality
  good         | :quality
  last         | :quality
  open         | :quality
  soft         | :quality
  warm         | :quality
  a_stranger   | :person
  me           | :person
  your_sister  | :person
  yourself     | :person
}

pub fn Word.text(self) -> Text { @name.replace("_", " ") }

pub fn Word.plural(self) -> Text {
  match self {
    :potato => "potatoes"
    else => "{@text()}s"
  }
}

expect Word.fold_in.text() == "fold in"
expect Word.egg.plural() == "eggs" and Word.potato.plural() == "potatoes"
