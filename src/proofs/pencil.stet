// Lemmas for the claims in pencil.stet.
part of pencil

// Leaving out anyone who couldn't touch a phrase makes no difference to what becomes of it.
proof fn bystanders_change_nothing(
  cards: Cards,
  waiting: Waiting,
  route: [Seat],
  suspects: [Seat],
  original: Phrase,
  printed: Phrase,
) {
  require are_distinct(route), every seat in route { waiting[seat] }
  require every who: Seat {
    if could_touch(cards, waiting, original, who) { suspects.has(who) }
  }

  require turns_into(cards, route, original, printed)
  claim turns_into(cards, route.filter(seat => suspects.has(seat)), original, printed)
  decreases route.size

  if route.first() is some(first) {
    next = cards[first].failing.apply(original)
    if next == original {
      bystanders_change_nothing(cards, waiting, route[1..], suspects, original, printed)
    } else {
      prove could_touch_from(first, cards, waiting, original, first)

      bystanders_change_nothing(cards, without(waiting, first), route[1..], suspects, next, printed)
    }
  }
}

// An order that prints the phrase has its suspects in a row that prints it too.
proof fn suspects_decide(
  cards: Cards,
  order: Order,
  suspects: [Seat],
  original: Phrase,
  printed: Phrase,
) {
  require has_everyone_once(order), turns_into(cards, order, original, printed)
  require every who: Seat {
    suspects.has(who) == could_touch(cards, everyone, original, who)
  }

  spec way = order.filter(seat => suspects.has(seat))
  claim turns_into(cards, way, original, printed)
  claim is_arrangement(way, suspects)
  claim keeps_to(order, way)

  bystanders_change_nothing(cards, everyone, order, suspects, original, printed)
  prove every seat: Seat { order.has(seat) }
  prove keeps_to(order, order)
}

// Only the first translator can be before five others, then only the second before four, and so on.
proof fn counts_settle_the_order(known: Knowledge, found: Order, order: Order) {
  require has_everyone_once(order), known.holds_in(order)
  require every at in 0..6 {
    known.is_before[found[at]].count(is_later => is_later) == 5 - at
  }

  claim order == found

  prove every at in 0..6 { place(order, order[at]) == at }
  prove every seat: Seat { order.has(seat) }
  prove every at in 0..6 { place(order, found[at]) <= at }
}

// Each step holds in an order that the clues allow, because those above it do.
proof fn valid_steps_hold(steps: [Step], count: Int, order: Order) {
  require 0 <= count <= steps.size, build_on_each_other(steps)
  require every step in steps { step.is_valid() and step.clue.allows(order) }
  claim every at in 0..count { all_hold(steps[at].learned, order) }

  if count > 0 { valid_steps_hold(steps, count - 1, order) }
}
