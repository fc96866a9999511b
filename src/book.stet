// Chooses the puzzles of a book.
import ./cookbook { Recipe }
import ./edition { Edition, Number }
import ./maker { Grade }
import ./stubborn { has_stubborn_word }

pub const max_size = 8

pub type BookSize = Int where 1 <= it <= max_size

pub type Refusal = out_of_numbers | last_not_stubborn(Number, Grade)

// With no grade, the book has a mixture. If there's a `last`, that number has the last place.
pub fn choose(from: Number, size: BookSize, grade: Grade?, last: Number? = none) -> List<Edition> {
  // Each puzzle is the ordinary one for its number and its place's grade.
  claim if succeeds {
    result.size == size and every place in 0..size {
      made = result[place]
      made == edition.make(made.number, grade else mixed_grade(place, size))
        and has_stubborn_word(made)
    }
  }

  // A chosen number comes last, and the others rise from the start.
  claim if succeeds {
    every place in 0..size {
      if place == size - 1 and last is some(number) {
        result[place].number == number
      } else {
        result[place].number >= from
          and every earlier in result[..place] { earlier.number < result[place].number }
      }
    }
  }

  // No dish or note comes twice.
  claim if succeeds {
    every place in 0..size {
      every earlier in result[..place] {
        earlier.recipe.dish != result[place].recipe.dish
          and earlier.recipe.note != result[place].recipe.note
      }
    }
  }

  // A chosen number is turned down only for want of a stubborn word.
  claim if fails Refusal(:last_not_stubborn(_, _)) {
    last is some(number)
      and not has_stubborn_word(edition.make(number, grade else mixed_grade(size - 1, size)))
  }

  var chosen = List<Edition>(), unused = copy cookbook.recipes

  // The ending is made first, so that the other places leave it its dish and its note.
  ending = last.map(number => edition.make(number, grade else mixed_grade(size - 1, size)))
  if ending is some(made) {
    if not has_stubborn_word(made) { fail Refusal.last_not_stubborn(made.number, made.grade) }
    unused = apart_from(made.recipe, unused)
  }

  to_fill = if ending is none { size } else { size - 1 }
  for place in 0..to_fill {
    invariant every made in chosen {
      every recipe in unused {
        recipe.dish != made.recipe.dish and recipe.note != made.recipe.note
      }
    }

    invariant if ending is some(end) {
      (every recipe in unused {
        recipe.dish != end.recipe.dish and recipe.note != end.recipe.note
      })
        and every made in chosen {
          made.recipe.dish != end.recipe.dish and made.recipe.note != end.recipe.note
        }
    }

    lowest = if chosen.last() is some(previous) {
      previous.number.checked_add(1) else fail Refusal.out_of_numbers
    } else {
      from
    }

    made = first_suitable(lowest, grade else mixed_grade(place, size), unused, to_fill - place - 1)
      else fail Refusal.out_of_numbers
    unused = apart_from(made.recipe, unused)
    chosen.push(made)
  }

  if ending is some(made) { chosen.push(made) }
  chosen
}

// The grades at which this number can end a book, easiest first.
pub fn grades_to_end_with(number: Number) -> List<Grade> {
  Grade.all.filter(grade => has_stubborn_word(edition.make(number, grade)))
}

// The grades have equal shares, and spare places go to the easier ones. Places count from 0.
fn mixed_grade(place: Size, size: BookSize) -> Grade {
  (easy, medium) = ((size + 2) / 3, (size + 1) / 3)
  if place < easy { :easy } else if place < easy + medium { :medium } else { :hard }
}

fn first_suitable(lowest: Number, grade: Grade, unused: [Recipe], places_after: Size) -> Edition? {
  claim if result is some(made) {
    made.number >= lowest
      and made == edition.make(made.number, grade)
      and unused.has(made.recipe)
      and has_stubborn_word(made)
  }

  for number in lowest..=Int.max_value() {
    // Making a puzzle is slow, and its recipe alone rules most numbers out.
    recipe = edition.recipe_of(number, grade)
    if not (unused.has(recipe) and can_fill(places_after, apart_from(recipe, unused))) { continue }
    made = edition.make(number, grade)
    if has_stubborn_word(made) { return made }
  }

  none
}

// The recipes that have neither this one's dish nor its note.
fn apart_from(used: Recipe, recipes: [Recipe]) -> List<Recipe> {
  recipes.filter(recipe => recipe.dish != used.dish and recipe.note != used.note)
}

// Whether these recipes can fill so many places without repeating a dish or a note.
fn can_fill(places: Size, recipes: [Recipe]) -> Bool {
  if places == 0 { return true }
  first = recipes.first() else return false
  can_fill(places - 1, apart_from(first, recipes[1..])) or can_fill(places, recipes[1..])
}
