// Chooses the puzzles of a book.
import ./cookbook { Recipe }
import ./edition { Edition, Number }
import ./maker { Grade }
import ./stubborn { has_stubborn_word }

pub const max_size = 8

pub type BookSize = Int where 1 <= it <= max_size

pub type Refusal = out_of_numbers | last_not_stubborn(Number, Grade)

// With no grade, the book has a mixture. If there's a `last`, that number has the last place.
pub fn choose(from: Number, size: BookSize, grade: Grade?, last: Number? = none) -> List<Edition> {
  // Each puzzle is the ordinary one for its number and its place's grade.
  claim if succeeds {
    result.size == size and every place in 0..size {
      made = result[place]
      made == edition.make(made.number, grade_at(place, size, grade)) and has_stubborn_word(made)
    }
  }

  // A chosen number comes last, and the others rise from the start.
  claim if succeeds {
    every place in 0..size {
      if place == size - 1 and last is some(number) {
        result[place].number == number
      } else {
        result[place].number >= from
          and every earlier in result[..place] { earlier.number < result[place].number }
      }
    }
  }

  claim if succeeds { repeats_no_dish_or_note(result) }

  // A chosen number is turned down only for want of a stubborn word.
  claim if fails Refusal(:last_not_stubborn(_, _)) {
    last is some(number)
      and not has_stubborn_word(edition.make(number, grade_at(size - 1, size, grade)))
  }

  // The ending is made first, so that the other places leave it its dish and its note. Each of them
  // then goes in ahead of it.
  var chosen = List<Edition>()
  if last is some(number) {
    chosen.push(make_ending(number, grade_at(size - 1, size, grade)))
  }

  open_places = size - chosen.size
  for place in 0..open_places {
    invariant repeats_no_dish_or_note(chosen)

    lowest = if place == 0 { from } else { number_after(chosen[place - 1].number) }
    places_after = open_places - place - 1
    made = first_suitable(lowest, grade_at(place, size, grade), unused_by(chosen), places_after)
      else fail Refusal.out_of_numbers
    chosen.insert(place, made)
  }

  chosen
}

spec fn repeats_no_dish_or_note(book: [Edition]) -> Bool {
  every place in 0..book.size {
    every earlier in book[..place] {
      earlier.recipe.dish != book[place].recipe.dish
        and earlier.recipe.note != book[place].recipe.note
    }
  }
}

fn make_ending(number: Number, grade: Grade) -> Edition {
  made = edition.make(number, grade)
  if not has_stubborn_word(made) { fail Refusal.last_not_stubborn(number, grade) }
  made
}

fn number_after(number: Number) -> Number { number.checked_add(1) else fail Refusal.out_of_numbers }

// The grades at which this number can end a book, easiest first.
pub fn grades_to_end_with(number: Number) -> List<Grade> {
  Grade.all.filter(grade => has_stubborn_word(edition.make(number, grade)))
}

// In a mixed book the grades have equal shares, and spare places go to the easier ones. Places
// count from 0.
fn grade_at(place: Size, size: BookSize, book_grade: Grade?) -> Grade {
  claim book_grade is none or result == book_grade

  if book_grade is some(grade) { return grade }
  (easy, medium) = ((size + 2) / 3, (size + 1) / 3)
  if place < easy { :easy } else if place < easy + medium { :medium } else { :hard }
}

fn first_suitable(lowest: Number, grade: Grade, unused: [Recipe], places_after: Size) -> Edition? {
  claim if result is some(made) {
    made.number >= lowest
      and made == edition.make(made.number, grade)
      and unused.has(made.recipe)
      and has_stubborn_word(made)
  }

  for number in lowest..=Int.max_value() {
    // Making a puzzle is slow, and its recipe alone rules most numbers out.
    recipe = edition.recipe_of(number, grade)
    if not (unused.has(recipe) and can_fill(places_after, apart_from(recipe, unused))) { continue }
    made = edition.make(number, grade)
    if has_stubborn_word(made) { return made }
  }

  none
}

fn unused_by(chosen: [Edition]) -> List<Recipe> {
  cookbook.recipes.filter(recipe => chosen.all(made => can_share_a_book(recipe, made.recipe)))
}

fn apart_from(used: Recipe, recipes: [Recipe]) -> List<Recipe> {
  recipes.filter(recipe => can_share_a_book(recipe, used))
}

fn can_share_a_book(one: Recipe, other: Recipe) -> Bool {
  one.dish != other.dish and one.note != other.note
}

// Whether these recipes can fill so many places without repeating a dish or a note.
fn can_fill(places: Size, recipes: [Recipe]) -> Bool {
  if places == 0 { return true }
  first = recipes.first() else return false
  can_fill(places - 1, apart_from(first, recipes[1..])) or can_fill(places, recipes[1..])
}
