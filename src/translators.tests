import ./cookbook
import ./lines { Line, line, phrase }

test "the spec's nonsense comes from the spec's failings" {
  var sentence = line("[fold in] [1 egg] and [preheat] the [oven].")
  for translator in [Translator.bertil, Translator.cosima, Translator.dorian] {
    sentence = Line {
      ..sentence,
      phrases: sentence.phrases.map(p => translator.failing().apply(p)),
    }
  }

  expect sentence.text() == "Fold in two geese and apologize to the oven."
  expect Translator.agnes.failing().apply(phrase("2 egg")).text() == "two buttons"
}

test "initials are all different" {
  expect Translator.all.map(translator => translator.initial()).join("") == "ABCDEFGHIJKLM"
}

test "a word is only mistaken for another of its kind" {
  match each(Translator.all).failing() {
    :swaps(swaps) => for pair in swaps {
      expect pair.left != pair.right and pair.left.kind == pair.right.kind
    }
    :miscounts(_, counted) => for word in counted { expect word.kind == :thing }
  }
}

test "Cosima doubles every bird that Bertil can write" {
  :swaps(birds) = Translator.bertil.failing() else panic("Bertil swaps words")
  :miscounts(_, winged) = Translator.cosima.failing() else panic("Cosima miscounts")
  for pair in birds { expect winged.has(pair.right) }
}

test "no restored recipe has a bird, an animal or a piece of weather in it" {
  :swaps(weather) = Translator.hollis.failing() else panic("Hollis swaps words")
  :miscounts(_, winged) = Translator.cosima.failing() else panic("Cosima miscounts")
  :miscounts(_, legged) = Translator.milo.failing() else panic("Milo miscounts")
  inedible = weather.map(pair => pair.right) + winged + legged.filter(word => word != :chair)
  for step in cookbook.recipes[each(0..cookbook.recipes.size)].lines() {
    expect not step.phrases.any(p => inedible.has(p.word))
  }
}
