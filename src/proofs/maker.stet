// Lemmas for the claims in maker.stet.
part of maker

// Whether it's the same page, except that the family may remember fewer of its lines.
spec fn is_forgetful_copy(given: Puzzle, fullest: Puzzle) -> Bool {
  given.cards == fullest.cards
    and given.entries.size == fullest.entries.size
    and every at, entry in given.entries {
      entry.printed == fullest.entries[at].printed
        and (entry.remembered is none or entry.remembered == fullest.entries[at].remembered)
    }
}

// If a pencil solves a puzzle that was printed by some order, it finds that order, and no other
// fits.
proof fn solving_finds_the_only_order(given: Puzzle, order: Order, solution: Solution) {
  require has_everyone_once(order), given.is_explained_by(order)
  require solution.is_reasoned(), solution.uses_only(given)
  claim solution.order == order
  claim given.is_explained_only_by(order)

  pencil.learns_only_the_truth(given, solution, order)
  prove every other: Order {
    if has_everyone_once(other) and given.is_explained_by(other) { other == order }
  } by {
    pencil.learns_only_the_truth(given, solution, other)
  }
}

// The order that printed a recipe explains whichever of its lines the family remembers.
proof fn garbling_explains(given: Puzzle, order: Order, original: [Line]) {
  require given.entries.size == original.size
  require every at, entry in given.entries {
    (entry.remembered is none or entry.remembered == original[at])
      and garble_line(given.cards, order, original[at]) returns _
      and entry.printed == garble_line(given.cards, order, original[at])
  }

  claim given.is_explained_by(order)
}
