// The words that translators can get wrong.

// A word is only ever mistaken for another of its kind, so that nonsense stays grammatical.
pub type Kind = action | thing | stuff | quality | person

// A word is spelled like its name, so no two words can look alike on the page.
pub table Word  | kind: Kind {
  // Grandmother's own words
  add           | :action
  bake          | :action
  beat          | :action
  blame         | :action
  chop          | :action
  feed          | :action
  fold_in       | :action
  forgive       | :action
  fry           | :action
  hurry         | :action
  keep          | :action
  knead         | :action
  leave         | :action
  lick          | :action
  mash          | :action
  melt          | :action
  peel          | :action
  pour          | :action
  preheat       | :action
  remember      | :action
  save          | :action
  share         | :action
  sift          | :action
  simmer        | :action
  slice         | :action
  sprinkle      | :action
  squeeze       | :action
  stir          | :action
  use           | :action
  apple         | :thing
  bowl          | :thing
  carrot        | :thing
  chair         | :thing
  cup           | :thing
  door          | :thing
  egg           | :thing
  end           | :thing
  hour          | :thing
  kitchen       | :thing
  lemon         | :thing
  minute        | :thing
  onion         | :thing
  oven          | :thing
  pan           | :thing
  pear          | :thing
  piece         | :thing
  plate         | :thing
  plum          | :thing
  pot           | :thing
  potato        | :thing
  spoon         | :thing
  walnut        | :thing
  butter        | :stuff
  cinnamon      | :stuff
  cream         | :stuff
  dough         | :stuff
  flour         | :stuff
  honey         | :stuff
  milk          | :stuff
  salt          | :stuff
  sugar         | :stuff
  water         | :stuff
  yeast         | :stuff
  burnt         | :quality
  cold          | :quality
  golden        | :quality
  good          | :quality
  last          | :quality
  open          | :quality
  soft          | :quality
  warm          | :quality
  a_stranger    | :person
  me            | :person
  your_sister   | :person
  yourself      | :person
  // What translators make of them
  abandon       | :action
  absolve       | :action
  accompany     | :action
  accuse        | :action
  admire        | :action
  adopt         | :action
  amuse         | :action
  anoint        | :action
  apologize_to  | :action
  appoint       | :action
  avoid         | :action
  banish        | :action
  befriend      | :action
  bite          | :action
  borrow        | :action
  carve         | :action
  chase         | :action
  chuck         | :action
  command       | :action
  compliment    | :action
  compose       | :action
  conduct       | :action
  congratulate  | :action
  console       | :action
  crumple       | :action
  curtsy_to     | :action
  darn          | :action
  delay         | :action
  despise       | :action
  disappoint    | :action
  dismiss       | :action
  drum_on       | :action
  embrace       | :action
  entertain     | :action
  escort        | :action
  evict         | :action
  excuse        | :action
  fasten        | :action
  fetch         | :action
  flatter       | :action
  forget        | :action
  freeze        | :action
  greet         | :action
  harpoon       | :action
  hem           | :action
  hide          | :action
  hire          | :action
  hoist         | :action
  hum           | :action
  ignore        | :action
  indulge       | :action
  inherit       | :action
  insult        | :action
  introduce     | :action
  invite        | :action
  iron          | :action
  kick          | :action
  kiss          | :action
  knight        | :action
  knit          | :action
  lash          | :action
  lend          | :action
  lose          | :action
  maroon        | :action
  mend          | :action
  mop           | :action
  obey          | :action
  offend        | :action
  pamper        | :action
  pardon        | :action
  play          | :action
  pluck         | :action
  plunder       | :action
  ransom        | :action
  rehearse      | :action
  remove        | :action
  rescue        | :action
  return        | :action
  reward        | :action
  rip           | :action
  row           | :action
  salute        | :action
  scatter       | :action
  scold         | :action
  serenade      | :action
  shave         | :action
  sink          | :action
  spend         | :action
  splice        | :action
  split         | :action
  starve        | :action
  strum         | :action
  summon        | :action
  swab          | :action
  sweep         | :action
  tame          | :action
  thank         | :action
  throw         | :action
  tickle        | :action
  tip           | :action
  toast         | :action
  unbutton      | :action
  unravel       | :action
  usher         | :action
  visit         | :action
  weave         | :action
  welcome       | :action
  whistle       | :action
  worship       | :action
  yank          | :action
  accordion     | :thing
  albatross     | :thing
  anchor        | :thing
  angel         | :thing
  bagpipe       | :thing
  banjo         | :thing
  banker        | :thing
  barber        | :thing
  barrel        | :thing
  bat           | :thing
  bear          | :thing
  beetle        | :thing
  beginning     | :thing
  bell          | :thing
  boat          | :thing
  boot          | :thing
  bubble        | :thing
  bucket        | :thing
  bull          | :thing
  butterfly     | :thing
  button        | :thing
  canary        | :thing
  cannonball    | :thing
  carol         | :thing
  castanet      | :thing
  cellar        | :thing
  cello         | :thing
  century       | :thing
  chalice       | :thing
  coin          | :thing
  cow           | :thing
  crown         | :thing
  cymbal        | :thing
  donkey        | :thing
  dragon        | :thing
  drum          | :thing
  duck          | :thing
  eagle         | :thing
  elephant      | :thing
  encore        | :thing
  enemy         | :thing
  finch         | :thing
  flagon        | :thing
  fleece        | :thing
  flipper       | :thing
  flute         | :thing
  friend        | :thing
  goat          | :thing
  goblet        | :thing
  gong          | :thing
  goose         | :thing
  gull          | :thing
  hammock       | :thing
  harbor        | :thing
  hare          | :thing
  hat           | :thing
  hatch         | :thing
  hawk          | :thing
  hen           | :thing
  horse         | :thing
  hovel         | :thing
  imp           | :thing
  inch          | :thing
  instant       | :thing
  kipper        | :thing
  kitten        | :thing
  league        | :thing
  lighthouse    | :thing
  linnet        | :thing
  lion          | :thing
  mile          | :thing
  mitten        | :thing
  mole          | :thing
  moon          | :thing
  moose         | :thing
  moth          | :thing
  mouse         | :thing
  needle        | :thing
  net           | :thing
  oar           | :thing
  opera         | :thing
  overture      | :thing
  owl           | :thing
  palace        | :thing
  parrot        | :thing
  patch         | :thing
  peacock       | :thing
  pearl         | :thing
  pelican       | :thing
  penguin       | :thing
  piano         | :thing
  piccolo       | :thing
  pig           | :thing
  pigeon        | :thing
  plank         | :thing
  plow          | :thing
  porpoise      | :thing
  porthole      | :thing
  pup           | :thing
  rooster       | :thing
  sail          | :thing
  shawl         | :thing
  sheep         | :thing
  sleeve        | :thing
  slipper       | :thing
  sock          | :thing
  sonata        | :thing
  sun           | :thing
  swan          | :thing
  symphony      | :thing
  tank          | :thing
  tapestry      | :thing
  thimble       | :thing
  throne        | :thing
  tortoise      | :thing
  towel         | :thing
  trombone      | :thing
  truck         | :thing
  tuba          | :thing
  unicorn       | :thing
  wagon         | :thing
  wall          | :thing
  waltz         | :thing
  wardrobe      | :thing
  whale         | :thing
  wig           | :thing
  wolf          | :thing
  wren          | :thing
  yacht         | :thing
  ale           | :stuff
  applause      | :stuff
  bilge         | :stuff
  canvas        | :stuff
  caviar        | :stuff
  champagne     | :stuff
  chrome        | :stuff
  dew           | :stuff
  dishwater     | :stuff
  drizzle       | :stuff
  ermine        | :stuff
  fire          | :stuff
  fluff         | :stuff
  foam          | :stuff
  fog           | :stuff
  frost         | :stuff
  gold          | :stuff
  grog          | :stuff
  hail          | :stuff
  haze          | :stuff
  incense       | :stuff
  jazz          | :stuff
  lace          | :stuff
  land          | :stuff
  lightning     | :stuff
  marble        | :stuff
  mist          | :stuff
  money         | :stuff
  percussion    | :stuff
  ragtime       | :stuff
  rain          | :stuff
  rigging       | :stuff
  rosin         | :stuff
  sand          | :stuff
  sandpaper     | :stuff
  seaweed       | :stuff
  silence       | :stuff
  silk          | :stuff
  sleet         | :stuff
  slush         | :stuff
  smog          | :stuff
  snow          | :stuff
  soot          | :stuff
  space         | :stuff
  spray         | :stuff
  steam         | :stuff
  sunshine      | :stuff
  tea           | :stuff
  thunder       | :stuff
  velvet        | :stuff
  wind          | :stuff
  wool          | :stuff
  antique       | :quality
  baggy         | :quality
  briny         | :quality
  buttoned      | :quality
  common        | :quality
  damp          | :quality
  dry           | :quality
  first         | :quality
  flat          | :quality
  foremost      | :quality
  frayed        | :quality
  hard          | :quality
  historic      | :quality
  ill           | :quality
  jazzy         | :quality
  leaky         | :quality
  loose         | :quality
  loud          | :quality
  loyal         | :quality
  mellow        | :quality
  modern        | :quality
  musty         | :quality
  old           | :quality
  plush         | :quality
  proud         | :quality
  quiet         | :quality
  raw           | :quality
  royal         | :quality
  rusty         | :quality
  seasick       | :quality
  shrill        | :quality
  shut          | :quality
  striped       | :quality
  supreme       | :quality
  threadbare    | :quality
  tight         | :quality
  tiny          | :quality
  tuneless      | :quality
  unique        | :quality
  unstitched    | :quality
  vast          | :quality
  wicked        | :quality
  woolly        | :quality
  worst         | :quality
  a_baritone    | :person
  a_blister     | :person
  a_diva        | :person
  a_flea        | :person
  a_friar       | :person
  a_giant       | :person
  a_mermaid     | :person
  a_peasant     | :person
  a_pirate      | :person
  a_ranger      | :person
  a_sailor      | :person
  a_sardine     | :person
  a_shipmate    | :person
  a_soprano     | :person
  a_stowaway    | :person
  a_troll       | :person
  a_weaver      | :person
  an_ambassador | :person
  an_elf        | :person
  an_old_friend | :person
  everyone_else | :person
  nobody        | :person
  the_admiral   | :person
  the_audience  | :person
  the_bishop    | :person
  the_bosun     | :person
  the_choir     | :person
  the_commodore | :person
  the_crew      | :person
  the_duchess   | :person
  the_duke      | :person
  the_emperor   | :person
  the_hatter    | :person
  the_maestro   | :person
  the_maid      | :person
  the_queen     | :person
  the_tailor    | :person
  the_viceroy   | :person
}

pub fn Word.text(self) -> Text { @name.replace("_", " ") }

pub fn Word.plural(self) -> Text {
  match self {
    :goose => "geese"
    :mouse => "mice"
    :wolf => "wolves"
    :moose | :sheep => @text()
    :albatross | :finch | :hatch | :inch | :patch | :potato | :waltz => "{@name}es"
    :butterfly | :canary | :century | :enemy | :symphony | :tapestry =>
      "{@name.trim_suffix("y")}ies"
    else => "{@text()}s"
  }
}

expect Word.fold_in.text() == "fold in"
expect Word.egg.plural() == "eggs" and Word.potato.plural() == "potatoes"
expect Word.goose.plural() == "geese" and Word.canary.plural() == "canaries"
