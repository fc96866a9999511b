// A book's last place may have just one recipe left to it. If that recipe never had a stubborn word
// at the place's grade, the book would try numbers for ever.
import cores
import /src/cookbook { Recipe }
import /src/edition
import /src/maker { Grade }
import /src/stubborn { has_stubborn_word }

const last_number = 1000

fn can_be_stubborn(recipe: Recipe, grade: Grade) -> Bool {
  any number in 1..=last_number {
    edition.recipe_of(number, grade) == recipe and has_stubborn_word(edition.make(number, grade))
  }
}

fn main() -> u8 {
  cases = cookbook.recipes.flat_map(recipe => Grade.all.map(grade => (recipe, grade)))
  were_found = cores.map(cases, ((recipe, grade)) => can_be_stubborn(recipe, grade))
  for at, (recipe, grade) in cases {
    if were_found[at] { continue }
    Console.print("no {grade.name} {recipe.dish.name} with {recipe.note.name} has a stubborn word")
  }

  if were_found.has(false) { 1 } else { 0 }
}
