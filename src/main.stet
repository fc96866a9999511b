import ./cookbook

fn main() {
  recipe = cookbook.recipes[Random.below(cookbook.recipes.size)]
  Console.print(recipe.dish.title)
  for line in recipe.lines() { Console.print(line.text()) }
}
