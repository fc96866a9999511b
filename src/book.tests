import ./cookbook { Dish, Note }

fn numbers(from: Number, size: BookSize, grade: Grade? = none, last: Number? = none) -> List<Int> {
  choose(from, size, grade, last).map(made => made.number)
}

test "the owner's books have the owner's numbers" {
  set_time_limit(120s)
  expect numbers(1, 8) == [1, 2, 3, 8, 14, 21, 26, 235]
  expect numbers(21, 8) == [26, 27, 32, 47, 57, 60, 63, 85]
  expect numbers(13, 5) == [18, 26, 46, 47, 63]
  expect numbers(2, 3, :medium) == [3, 6, 7]
}

test "the owner's books with a chosen ending have the owner's numbers" {
  set_time_limit(120s)
  expect numbers(2, 3, :medium, last: 80) == [3, 6, 80]
  expect numbers(1, 8, last: 482) == [1, 2, 3, 8, 14, 21, 26, 482]
  expect numbers(100, 4, last: 16) == [103, 104, 105, 16]
  expect numbers(1, 2, last: 60) == [1, 60]
  expect numbers(1, 1, last: 40) == [40]
  expect numbers(1, 2, :medium, last: Int.max_value()) == [1, Int.max_value()]
}

const mixtures: List<Text> = ["e", "em", "emh", "eemh", "eemmh", "eemmhh", "eeemmhh", "eeemmmhh"]

test "the grades have equal shares, and the easier ones get the spare places" {
  size = each(1..=max_size)
  expect List.filled_by(size, place => "{grade_at(place, size, none).name[..1]}").join("")
    == mixtures[size - 1]
}

test "filling the places may mean passing over the first recipe" {
  recipes = [
    Recipe { dish: :plum_cake, note: :forgive },
    Recipe { dish: :plum_cake, note: :good_plate },
    Recipe { dish: :honey_buns, note: :forgive },
    Recipe { dish: :walnut_loaf, note: :forgive },
    Recipe { dish: :plum_cake, note: :last_piece },
  ]
  expect can_fill(2, recipes) and can_fill(0, [])

  // There are three dishes and three notes, but two of the dishes need the same one.
  expect not can_fill(3, recipes)
}

// The model tries each dish in turn with each of its notes, or leaves it out.
fn model_can_finish(book: [Recipe], dishes: [Dish], size: Int) -> Bool {
  if Set.of(book.map(recipe => recipe.dish)).size < book.size { return false }
  if Set.of(book.map(recipe => recipe.note)).size < book.size { return false }
  if book.size == size { return true }
  dish = dishes.first() else return false
  cookbook.recipes.any(
    next => next.dish == dish and model_can_finish(book + [next], dishes[1..], size)
  ) or model_can_finish(book, dishes[1..], size)
}

// Keeps each puzzle that suits, and then adds the ending, which has one puzzle or none. Also counts
// the dead ends: puzzles that were passed over only because the book couldn't have been finished.
fn model_book(
  puzzles: [Edition],
  size: Int,
  ending: [Edition],
  edit dead_ends: Int,
) -> List<Edition> {
  var kept = List<Edition>()
  for made in puzzles {
    if kept.size + ending.size == size or not has_stubborn_word(made) { continue }
    recipes = (kept + ending).map(other => other.recipe) + [made.recipe]
    if model_can_finish(recipes, Dish.all, size) {
      kept.push(made)
    } else if model_can_finish(recipes, [], recipes.size) {
      dead_ends += 1
    }
  }

  kept + ending
}

test "a book is what you get by making every puzzle in turn, and keeping those that suit" {
  set_time_limit(120s)
  puzzles = List.filled_by(400, at => edition.make(at + 1, :easy))
  var dead_ends = 0

  // Dead ends are rare, and the last three starts were picked because they meet one.
  for from in List.filled_by(12, at => 1 + 9 * at) + [89, 142, 166] {
    for size in [1, 5, 7, 8] {
      expect choose(from, size, :easy) == model_book(puzzles[from - 1..], size, [], edit dead_ends)
    }
  }

  expect dead_ends > 0
}

test "the other places work around a chosen ending, whether it's below, among or above them" {
  set_time_limit(120s)
  puzzles = List.filled_by(400, at => edition.make(at + 1, :easy))
  var dead_ends = 0
  for from in [1, 26, 89] {
    for last in [1, 3, 27, 40, 80] {
      for size in [1, 2, 7, 8] {
        expect choose(from, size, :easy, last)
          == model_book(puzzles[from - 1..], size, [puzzles[last - 1]], edit dead_ends)
      }
    }
  }

  expect dead_ends > 0
}

// Otherwise the first place would try numbers for ever.
test "every recipe leaves enough others to fill a book that it ends" {
  ending = cookbook.recipes[each(0..cookbook.recipes.size)]
  expect can_fill(max_size - 1, apart_from(ending, cookbook.recipes))
}

test "an ending needs a stubborn word at the grade of its place" {
  set_time_limit(120s)
  expect numbers(1, 8, last: 80) fails :last_not_stubborn(80, :hard)
  expect numbers(1, 2, last: 80) == [1, 80]
  expect numbers(1, 1, last: 60) fails :last_not_stubborn(60, :easy)
  expect numbers(1, 1, :medium, last: 60) == [60]
}

test "a number can come twice only at two grades, which are unrelated puzzles" {
  set_time_limit(120s)
  expect numbers(1, 2, last: 1) == [1, 1]
  expect numbers(1, 2, :easy, last: 1) == [2, 1]
}

test "a chosen ending takes no number from the start up" {
  set_time_limit(120s)
  largest = Int.max_value()
  expect numbers(largest, 1, :medium, last: 80) == [80]
  expect numbers(largest, 2, :medium, last: 80) == [largest, 80]
  expect numbers(largest, 3, :medium, last: 80) fails :out_of_numbers
}

test "the last number can end a book, but nothing can follow it" {
  set_time_limit(120s)
  last = Int.max_value()
  suited = Grade.all.filter(grade => has_stubborn_word(edition.make(last, grade)))
  expect not suited.is_empty()
  for grade in Grade.all {
    if suited.has(grade) {
      expect numbers(last, 1, grade) == [last]
    } else {
      expect numbers(last, 1, grade) fails :out_of_numbers
    }

    expect numbers(last, 2, grade) fails :out_of_numbers
  }
}
