// Looks for one mistake in the open books that would account for the whole of a count's gap.
import ./ledger { Count, Ledger, Movement, balance, gap_of, is_closed }
import ./units { PackSize }

pub data Mistake { movement_id: Int, fault: Fault }
pub type Fault = wrong_unit(meant: Text) | duplicate

spec fn are_twins(one: Movement, other: Movement) -> Bool {
  one.written_off_at is none
    and other.written_off_at is none
    and one.kind == other.kind
    and one.date == other.date
    and one.quantity == other.quantity
    and one.unit == other.unit
    and one.total_paid == other.total_paid
}

// The count would agree, were it not for that fault in that movement.
spec fn accounts_for(books: Ledger, count: Count, at: Int, fault: Fault) -> Bool {
  movement = books.movements.get(at) else return false
  if at >= count.position or is_closed(books.movements, at) { return false }
  gap_without = gap_of(books.movements, count) + balance([movement])
  match fault {
    :wrong_unit(meant) => units.size_on(books.packs, meant, movement.date) is some(size)
      and movement.quantity * size
        == if movement.kind is :receipt { gap_without } else { -gap_without }
    :duplicate => gap_without == 0 and any other in 0..books.movements.size {
      other != at and are_twins(movement, books.movements[other])
    }
  }
}

spec fn explains(books: Ledger, count: Count, at: Int) -> Bool {
  any fault: Fault { accounts_for(books, count, at, fault) }
}

// It doesn't matter whether a correction of that movement would be accepted.
pub spec fn is_explained(books: Ledger, count: Count) -> Bool {
  any at in 0..books.movements.size { explains(books, count, at) }
}

// Of several that would each explain the gap, it's the last in the books.
pub fn find(books: Ledger, count: Count) -> Mistake? {
  require count.position <= books.movements.size

  claim (result is not none) == is_explained(books, count)
  claim if result is some(found) {
    any at in 0..books.movements.size {
      books.movements[at].id == found.movement_id
        and accounts_for(books, count, at, found.fault)
        and every later in at + 1..books.movements.size { not explains(books, count, later) }
    }
  }

  gap = count.gap(ledger.balances(books.movements))
  first_open = ledger.first_open(books.movements)
  for at, movement in reverse books.movements[..count.position] {
    if at < first_open { break }
    meant = movement.pieces + if movement.kind is :receipt { gap } else { -gap }
    if unit_giving(books.packs, movement, meant) is some(unit) {
      return Mistake { movement_id: movement.id, fault: :wrong_unit(unit) }
    }
  }

  none
}

// A unit in which the movement's quantity would be that many pieces.
fn unit_giving(packs: [PackSize], movement: Movement, pieces: Int) -> Text? {
  claim every unit: Text {
    if units.size_on(packs, unit, movement.date) is some(size)
        and movement.quantity * size == pieces {
      result is not none
    }
  }

  claim if result is some(unit) {
    units.size_on(packs, unit, movement.date) is some(size) and movement.quantity * size == pieces
  }

  if movement.quantity == pieces { return units.piece }
  packs.first_where(pack => {
    movement.quantity * pack.pieces == pieces
      and units.size_on(packs, pack.unit, movement.date) == pack.pieces
  })?.unit
}
