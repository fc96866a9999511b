import ./cookbook { Dish, Note }

fn numbers(from: Number, size: BookSize, grade: Grade? = none) -> List<Int>? {
  (try choose(from, size, grade)).map(made => made.number)
}

test "the owner's books have the owner's numbers" {
  set_time_limit(120s)
  expect numbers(1, 8) == [1, 2, 3, 8, 14, 21, 26, 235]
  expect numbers(21, 8) == [26, 27, 32, 47, 57, 60, 63, 85]
  expect numbers(13, 5) == [18, 26, 46, 47, 63]
  expect numbers(2, 3, :medium) == [3, 6, 7]
}

const mixtures: List<Text> = ["e", "em", "emh", "eemh", "eemmh", "eemmhh", "eeemmhh", "eeemmmhh"]

test "the grades have equal shares, and the easier ones get the spare places" {
  size = each(1..=max_size)
  expect List.filled_by(size, place => "{mixed_grade(place, size).name[..1]}").join("")
    == mixtures[size - 1]
}

test "filling the places may mean passing over the first recipe" {
  recipes = [
    Recipe { dish: :plum_cake, note: :forgive },
    Recipe { dish: :plum_cake, note: :good_plate },
    Recipe { dish: :honey_buns, note: :forgive },
    Recipe { dish: :walnut_loaf, note: :forgive },
    Recipe { dish: :plum_cake, note: :last_piece },
  ]
  expect can_fill(2, recipes) and can_fill(0, [])

  // There are three dishes and three notes, but two of the dishes need the same one.
  expect not can_fill(3, recipes)
}

// The model tries each dish in turn with each of its notes, or leaves it out.
fn model_can_finish(book: [Recipe], dishes: [Dish], size: Int) -> Bool {
  if Set.of(book.map(recipe => recipe.dish)).size < book.size { return false }
  if Set.of(book.map(recipe => recipe.note)).size < book.size { return false }
  if book.size == size { return true }
  dish = dishes.first() else return false
  cookbook.recipes.any(
    next => next.dish == dish and model_can_finish(book + [next], dishes[1..], size)
  ) or model_can_finish(book, dishes[1..], size)
}

test "a book is what you get by making every puzzle in turn, and keeping those that suit" {
  set_time_limit(120s)
  puzzles = List.filled_by(400, at => edition.make(at + 1, :easy))
  var dead_ends = 0

  // Dead ends are rare, and the last three starts were picked because they meet one.
  for from in List.filled_by(12, at => 1 + 9 * at) + [89, 142, 166] {
    for size in [1, 5, 7, 8] {
      var kept = List<Edition>()
      for made in puzzles[from - 1..] {
        if kept.size == size or not has_stubborn_word(made) { continue }
        recipes = kept.map(earlier => earlier.recipe) + [made.recipe]
        if model_can_finish(recipes, Dish.all, size) {
          kept.push(made)
        } else if model_can_finish(recipes, [], recipes.size) {
          dead_ends += 1
        }
      }

      expect choose(from, size, :easy) == kept
    }
  }

  // Some puzzles were passed over only because the book couldn't have been finished.
  expect dead_ends > 0
}

test "the last number can end a book, but nothing can follow it" {
  set_time_limit(120s)
  last = Int.max_value()
  suited = Grade.all.filter(grade => has_stubborn_word(edition.make(last, grade)))
  expect not suited.is_empty()
  for grade in Grade.all {
    expect if suited.has(grade) {
      numbers(last, 1, grade) == [last]
    } else {
      numbers(last, 1, grade) is none
    }

    expect numbers(last, 2, grade) is none
  }
}
