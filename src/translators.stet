// Everyone who might have translated the recipe. A puzzle has six of them.
import ./failings { Failing, Pair, Pairs }
import ./lines { word_named }
import ./words { Word }

// No two names have the same initial, since solvers write just that.
pub table Translator | full_name: Str | language: Str {
  agnes              | "Agnes Ploom"  | "Hemmish"
  bertil             | "Bertil Quill" | "High Ovolese"
  cosima             | "Cosima Twyce" | "Dittonian"
  dorian             | "Dorian Pell"  | "Court Pardonese"
  edda               | "Edda Murn"    | "Low Mumbric"
  fergus             | "Fergus Keel"  | "Old Brinish"
  greta              | "Greta Nott"   | "Contrarian"
  hollis             | "Hollis Gale"  | "Drizzlandic"
  ivo                | "Ivo Tremolo"  | "Oompahric"
  juniper            | "Juniper Voss" | "Upper Snootch"
  kasimir            | "Kasimir Byre" | "Mooravian"
  lotte              | "Lotte Moor"   | "Extravian"
  milo               | "Milo Trott"   | "Quadric"
}

pub fn Translator.initial(self) -> Str { @full_name[..1] }

pub fn Translator.first_name(self) -> Str { @full_name.cut(' ').0 }

// Whether their failing covers a whole class, such as anything round, so that a card mustn't leave
// out a word of it.
pub fn Translator.is_sweeping(self) -> Bool {
  self is :bertil | :cosima | :hollis | :kasimir | :lotte | :milo
}

// The lists share words on purpose. Two translators' order only shows if they can touch one phrase,
// and the harder grades need nonsense words that are on three lists or more.
fn read_failing(translator: Translator) -> Failing {
  match translator {
    :agnes => :swaps(pairs("""
      egg/button cup/thimble spoon/needle pot/hat pan/slipper oven/wardrobe end/sleeve piece/patch
      minute/inch lemon/moth carrot/sock duck/mitten pear/boot
      flour/lace butter/velvet dough/wool honey/silk
      chop/hem bake/iron stir/knit knead/darn peel/unbutton keep/mend sprinkle/weave
      soft/woolly golden/striped burnt/threadbare warm/tight yourself/the_tailor
      open/unstitched shut/buttoned raw/frayed vast/baggy a_ranger/a_weaver the_choir/the_hatter
      """))
    :bertil => :swaps(pairs("""
      egg/goose plum/pigeon apple/owl onion/penguin potato/duck lemon/canary walnut/wren
      plate/pelican button/hen moon/swan pearl/peacock cannonball/gull drum/linnet sun/rooster
      porthole/parrot cymbal/finch gong/hawk coin/eagle bubble/albatross
      """))
    :cosima => :miscounts(:doubles, listed("""
      goose pigeon owl penguin duck canary wren pelican hen swan peacock gull linnet rooster parrot
      albatross eagle finch hawk angel bat beetle butterfly dragon moth
      """))
    :dorian => :swaps(pairs("""
      preheat/apologize_to beat/forgive chop/flatter slice/curtsy_to peel/excuse mash/console
      knead/embrace fry/congratulate bake/thank melt/serenade stir/greet squeeze/compliment
      add/welcome keep/invite lick/kiss sweep/escort mop/salute use/borrow iron/visit hurry/admire
      knight/toast row/accompany hum/pamper pluck/tickle
      hide/introduce rescue/befriend fetch/usher forget/indulge spend/tip play/entertain
      """))
    :edda => :swaps(pairs("""
      spoon/moon plum/drum pear/bear bowl/mole cup/pup pot/yacht hat/bat goose/moose hen/wren
      carrot/parrot boat/goat chair/hare door/oar end/friend minute/linnet mitten/kitten flute/boot
      needle/beetle piece/fleece milk/silk honey/money dough/snow fog/grog rain/champagne
      beat/greet chop/mop keep/sweep save/shave leave/weave blame/tame lick/kick
      cold/old last/vast yourself/an_elf me/a_flea a_stranger/a_ranger
      slipper/kipper cow/plow pig/wig thimble/cymbal dragon/wagon inch/finch owl/towel duck/truck
      lace/space sand/land hail/ale foam/chrome
      row/throw thank/yank embrace/chase excuse/amuse flatter/scatter appoint/disappoint knit/split
      knight/bite hum/strum pluck/chuck rusty/musty loud/proud
      patch/hatch plank/tank anchor/banker harbor/barber barrel/carol wall/shawl mend/lend
      maroon/harpoon starve/carve delay/obey first/worst antique/unique royal/loyal shrill/ill
      the_queen/a_sardine the_tailor/a_sailor the_choir/a_friar your_sister/a_blister
      """))
    :fergus => :swaps(pairs("""
      pan/boat pot/bucket oven/lighthouse spoon/oar onion/cannonball apple/pearl pigeon/gull
      door/porthole chair/hammock kitchen/harbor end/anchor piece/plank bowl/barrel
      water/grog flour/sand cream/foam salt/seaweed
      stir/row sift/hoist greet/salute leave/maroon simmer/sink save/rescue share/plunder
      warm/damp golden/rusty good/seasick yourself/the_admiral a_stranger/a_mermaid me/a_pirate
      slipper/flipper cow/whale goblet/flagon goose/albatross piano/accordion pig/porpoise
      fog/spray velvet/canvas lace/rigging rain/bilge
      embrace/lash iron/swab welcome/hire knit/splice thank/ransom
      sleeve/sail fleece/net threadbare/leaky raw/briny first/foremost your_sister/the_bosun
      the_choir/the_crew an_elf/a_stowaway an_old_friend/a_shipmate
      """))
    :greta => :swaps(pairs("""
      end/beginning moon/sun pup/kitten hat/boot hour/instant door/wall
      sugar/salt water/fire rain/sunshine thunder/silence
      add/remove melt/freeze keep/lose save/spend leave/fetch remember/forget forgive/blame
      hurry/delay share/hide knit/unravel hoist/sink thank/scold greet/ignore feed/starve
      warm/cold soft/hard last/first good/wicked burnt/raw open/shut damp/dry tight/loose
      yourself/everyone_else me/nobody the_admiral/a_pirate
      inch/mile dragon/mouse angel/imp pigeon/hawk
      snow/soot velvet/sandpaper frost/steam hail/fluff champagne/dishwater grog/tea
      iron/crumple embrace/avoid welcome/evict appoint/dismiss excuse/accuse unbutton/fasten
      flatter/insult apologize_to/offend banish/summon loud/quiet
      friend/enemy encore/overture palace/hovel hare/tortoise lighthouse/cellar mend/rip
      rescue/abandon borrow/return admire/despise vast/tiny shrill/mellow threadbare/plush
      antique/modern royal/common a_stranger/an_old_friend a_flea/a_giant an_elf/a_troll
      the_queen/a_peasant the_duchess/the_maid a_soprano/a_baritone
      """))
    :hollis => :swaps(pairs("""
      flour/snow sugar/hail milk/fog water/rain cream/mist honey/sunshine salt/frost yeast/thunder
      cinnamon/drizzle sand/sleet grog/wind champagne/lightning ale/smog tea/dew
      bilge/haze dishwater/slush
      """))
    :ivo => :swaps(pairs("""
      pot/tuba pan/banjo bowl/drum oven/piano carrot/flute thimble/bell minute/waltz hour/opera
      end/encore bucket/trombone chair/cello plate/cymbal
      sugar/jazz thunder/applause butter/rosin
      beat/conduct simmer/hum slice/pluck fry/rehearse pour/serenade use/play remember/whistle
      warm/loud last/shrill open/tuneless me/the_choir your_sister/a_soprano
      slipper/castanet goat/bagpipe moon/gong canary/piccolo hail/percussion rain/ragtime
      knit/compose row/drum_on
      piece/sonata wicked/jazzy seasick/flat the_admiral/the_maestro a_mermaid/a_diva
      nobody/the_audience
      """))
    :juniper => :swaps(pairs("""
      cup/goblet hat/crown chair/throne kitchen/palace oven/dragon duck/swan hen/peacock
      pigeon/angel boat/yacht button/pearl kitten/lion pup/wolf goat/unicorn minute/century
      moth/butterfly water/champagne wool/velvet salt/caviar sand/gold
      slice/knight add/appoint keep/inherit sprinkle/anoint leave/banish forgive/pardon
      good/royal burnt/antique old/historic yourself/the_queen the_tailor/the_bishop
      your_sister/the_duchess
      cow/elephant inch/league goose/eagle thimble/chalice
      lace/ermine snow/marble fog/incense
      row/command thank/reward embrace/adopt excuse/absolve flatter/worship
      patch/tapestry sonata/symphony first/supreme a_stranger/an_ambassador a_ranger/the_duke
      a_pirate/the_viceroy the_bosun/the_commodore nobody/the_emperor
      """))
    :kasimir => :swaps(pairs("""
      cup/pig pan/cow pot/donkey spoon/goat bucket/sheep door/bull oar/duck bell/hen flagon/horse
      """))
    :lotte => :miscounts(:adds_one, listed("""
      cup pot pan bowl thimble hat slipper boot sock mitten bucket barrel boat yacht drum tuba bell
      goblet flute trombone flagon chalice
      """))
    :milo => :miscounts(:quadruples, listed("""
      bear mole pup moose goat hare kitten lion wolf unicorn dragon pig cow donkey sheep bull chair
      throne horse tortoise mouse elephant
      """))
  }
}

pub fn pairs(source: Str) -> Pairs {
  source.words().map(both => {
    (left, some(right)) = both.cut('/') else panic("a pair has no slash")
    Pair { left: word_named(left), right: word_named(right) }
  })
}

fn listed(source: Str) -> List<Word> { source.words().map(name => word_named(name)) }

// This is a constant, so a misspelled word stops the build.
const all_failings: List<Failing> = Translator.all.map(translator => read_failing(translator))

pub fn Translator.failing(self) -> Failing { all_failings[Int(self)] }
