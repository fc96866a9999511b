// The words that translators can get wrong.

// A word is only ever mistaken for another of its kind, so that nonsense stays grammatical.
pub type Kind = action | thing | stuff | quality | person

// A word is spelled like its name, so no two words can look alike on the page.
pub table Word  | kind: Kind {
  // Grandmother's own words
  add           | :action
  bake          | :action
  beat          | :action
  blame         | :action
  chop          | :action
  feed          | :action
  fold_in       | :action
  forgive       | :action
  fry           | :action
  hurry         | :action
  keep          | :action
  knead         | :action
  leave         | :action
  lick          | :action
  mash          | :action
  melt          | :action
  peel          | :action
  pour          | :action
  preheat       | :action
  remember      | :action
  save          | :action
  share         | :action
  sift          | :action
  simmer        | :action
  slice         | :action
  sprinkle      | :action
  squeeze       | :action
  stir          | :action
  use           | :action
  apple         | :thing
  bowl          | :thing
  carrot        | :thing
  chair         | :thing
  cup           | :thing
  door          | :thing
  egg           | :thing
  end           | :thing
  hour          | :thing
  kitchen       | :thing
  lemon         | :thing
  minute        | :thing
  onion         | :thing
  oven          | :thing
  pan           | :thing
  pear          | :thing
  piece         | :thing
  plate         | :thing
  plum          | :thing
  pot           | :thing
  potato        | :thing
  spoon         | :thing
  walnut        | :thing
  butter        | :stuff
  cinnamon      | :stuff
  cream         | :stuff
  dough         | :stuff
  flour         | :stuff
  honey         | :stuff
  milk          | :stuff
  salt          | :stuff
  sugar         | :stuff
  water         | :stuff
  yeast         | :stuff
  burnt         | :quality
  cold          | :quality
  golden        | :quality
  good          | :quality
  last          | :quality
  open          | :quality
  soft          | :quality
  warm          | :quality
  a_stranger    | :person
  me            | :person
  your_sister   | :person
  yourself      | :person
  // What translators make of them
  admire        | :action
  anoint        | :action
  apologize_to  | :action
  appoint       | :action
  banish        | :action
  borrow        | :action
  compliment    | :action
  conduct       | :action
  congratulate  | :action
  console       | :action
  curtsy_to     | :action
  darn          | :action
  delay         | :action
  embrace       | :action
  escort        | :action
  excuse        | :action
  fetch         | :action
  flatter       | :action
  forget        | :action
  freeze        | :action
  greet         | :action
  hem           | :action
  hide          | :action
  hoist         | :action
  hum           | :action
  ignore        | :action
  inherit       | :action
  invite        | :action
  iron          | :action
  kick          | :action
  kiss          | :action
  knight        | :action
  knit          | :action
  lose          | :action
  maroon        | :action
  mend          | :action
  mop           | :action
  pardon        | :action
  play          | :action
  pluck         | :action
  plunder       | :action
  rehearse      | :action
  remove        | :action
  rescue        | :action
  row           | :action
  salute        | :action
  scold         | :action
  serenade      | :action
  shave         | :action
  sink          | :action
  spend         | :action
  starve        | :action
  sweep         | :action
  tame          | :action
  thank         | :action
  unbutton      | :action
  unravel       | :action
  visit         | :action
  weave         | :action
  welcome       | :action
  whistle       | :action
  anchor        | :thing
  angel         | :thing
  banjo         | :thing
  barrel        | :thing
  bat           | :thing
  bear          | :thing
  beetle        | :thing
  beginning     | :thing
  bell          | :thing
  boat          | :thing
  boot          | :thing
  bucket        | :thing
  bull          | :thing
  butterfly     | :thing
  button        | :thing
  canary        | :thing
  cannonball    | :thing
  cello         | :thing
  century       | :thing
  cow           | :thing
  crown         | :thing
  cymbal        | :thing
  donkey        | :thing
  dragon        | :thing
  drum          | :thing
  duck          | :thing
  encore        | :thing
  fleece        | :thing
  flute         | :thing
  friend        | :thing
  goat          | :thing
  goblet        | :thing
  goose         | :thing
  gull          | :thing
  hammock       | :thing
  harbor        | :thing
  hare          | :thing
  hat           | :thing
  hen           | :thing
  inch          | :thing
  instant       | :thing
  kitten        | :thing
  lighthouse    | :thing
  linnet        | :thing
  lion          | :thing
  mitten        | :thing
  mole          | :thing
  moon          | :thing
  moose         | :thing
  moth          | :thing
  needle        | :thing
  oar           | :thing
  opera         | :thing
  owl           | :thing
  palace        | :thing
  parrot        | :thing
  patch         | :thing
  peacock       | :thing
  pearl         | :thing
  pelican       | :thing
  penguin       | :thing
  piano         | :thing
  pig           | :thing
  pigeon        | :thing
  plank         | :thing
  porthole      | :thing
  pup           | :thing
  rooster       | :thing
  sheep         | :thing
  sleeve        | :thing
  slipper       | :thing
  sock          | :thing
  sun           | :thing
  swan          | :thing
  thimble       | :thing
  throne        | :thing
  trombone      | :thing
  tuba          | :thing
  unicorn       | :thing
  wall          | :thing
  waltz         | :thing
  wardrobe      | :thing
  wolf          | :thing
  wren          | :thing
  yacht         | :thing
  applause      | :stuff
  caviar        | :stuff
  champagne     | :stuff
  drizzle       | :stuff
  fire          | :stuff
  foam          | :stuff
  fog           | :stuff
  frost         | :stuff
  gold          | :stuff
  grog          | :stuff
  hail          | :stuff
  jazz          | :stuff
  lace          | :stuff
  lightning     | :stuff
  mist          | :stuff
  money         | :stuff
  rain          | :stuff
  rosin         | :stuff
  sand          | :stuff
  seaweed       | :stuff
  silence       | :stuff
  silk          | :stuff
  sleet         | :stuff
  snow          | :stuff
  sunshine      | :stuff
  thunder       | :stuff
  velvet        | :stuff
  wind          | :stuff
  wool          | :stuff
  antique       | :quality
  damp          | :quality
  dry           | :quality
  first         | :quality
  hard          | :quality
  historic      | :quality
  loose         | :quality
  loud          | :quality
  old           | :quality
  raw           | :quality
  royal         | :quality
  rusty         | :quality
  seasick       | :quality
  shrill        | :quality
  shut          | :quality
  striped       | :quality
  threadbare    | :quality
  tight         | :quality
  tuneless      | :quality
  vast          | :quality
  wicked        | :quality
  woolly        | :quality
  a_flea        | :person
  a_mermaid     | :person
  a_pirate      | :person
  a_ranger      | :person
  a_soprano     | :person
  an_elf        | :person
  everyone_else | :person
  nobody        | :person
  the_admiral   | :person
  the_bishop    | :person
  the_choir     | :person
  the_duchess   | :person
  the_queen     | :person
  the_tailor    | :person
}

pub fn Word.text(self) -> Text { @name.replace("_", " ") }

pub fn Word.plural(self) -> Text {
  match self {
    :goose => "geese"
    :wolf => "wolves"
    :moose | :sheep => @text()
    :inch | :patch | :potato | :waltz => "{@name}es"
    :butterfly | :canary | :century => "{@name.trim_suffix("y")}ies"
    else => "{@text()}s"
  }
}

expect Word.fold_in.text() == "fold in"
expect Word.egg.plural() == "eggs" and Word.potato.plural() == "potatoes"
expect Word.goose.plural() == "geese" and Word.canary.plural() == "canaries"
