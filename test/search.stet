// Sets every recipe at every grade from several seeds, with only a tenth of the attempts that the
// program allows. If a change makes some recipe much harder to set, this fails long before a
// person's number would.
import cores
import random
import /src/cookbook { Recipe }
import /src/maker { Grade }

const seeds = 4

fn can_be_set(recipe: Recipe, grade: Grade, seed: Int) -> Bool {
  var rng = random.new(seed)
  maker.search(recipe, grade, maker.max_attempts / 10, edit rng) is not none
}

fn main() -> u8 {
  var cases = List<(Recipe, Grade, Int)>()
  for recipe in cookbook.recipes {
    for grade in Grade.all {
      // The tests of maker have tried seed 1.
      for seed in 2..2 + seeds { cases.push((recipe, grade, seed)) }
    }
  }

  were_set = cores.map(cases, ((recipe, grade, seed)) => can_be_set(recipe, grade, seed))
  for at, (recipe, grade, seed) in cases {
    if were_set[at] { continue }
    Console.print("no {grade.name} {recipe.dish.name} with {recipe.note.name} from seed {seed}")
  }

  if were_set.has(false) { 1 } else { 0 }
}
