// Looks for one mistake in the open books that would account for the whole of a count's gap.
import ./ledger { Count, Ledger, Movement, balance, gap_of, is_closed }
import ./units

// The count would agree if that movement were read in this unit.
spec fn agrees_in_unit(books: Ledger, count: Count, movement: Movement, unit: Str) -> Bool {
  size = units.size_on(books.packs, unit, movement.date) else return false
  read_as = movement.quantity * size * if movement.kind is :receipt { 1 } else { -1 }
  read_as - balance([movement]) == gap_of(books.movements, count)
}

spec fn explains(books: Ledger, count: Count, at: Int) -> Bool {
  movement = books.movements.get(at) else return false
  at < count.position
    and not is_closed(books.movements, at)
    and any unit: Text { agrees_in_unit(books, count, movement, unit) }
}

// It doesn't matter whether a correction of that movement would be accepted.
pub spec fn is_explained(books: Ledger, count: Count) -> Bool {
  any at in 0..books.movements.size { explains(books, count, at) }
}
