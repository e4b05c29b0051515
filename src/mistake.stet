// Looks for one mistake in the open books that would account for the whole of a count's gap.
import time { Date }
import ./ledger { Count, Kind, Ledger, Movement, Price, balance, gap_of, is_closed }
import ./units { Amount, PackSize }

pub data Mistake { movement_id: Int, fault: Fault }
pub type Fault = wrong_unit(meant: Text) | duplicate

spec fn are_twins(one: Movement, other: Movement) -> Bool {
  one.written_off_at is none
    and other.written_off_at is none
    and one.kind == other.kind
    and one.date == other.date
    and one.quantity == other.quantity
    and one.unit == other.unit
    and one.total_paid == other.total_paid
}

spec fn has_twin(movements: [Movement], at: Int) -> Bool {
  movement = movements.get(at) else return false
  any other in 0..movements.size { other != at and are_twins(movement, movements[other]) }
}

// The count would agree, were it not for that fault in that movement.
spec fn accounts_for(books: Ledger, count: Count, at: Int, fault: Fault) -> Bool {
  movement = books.movements.get(at) else return false
  if at >= count.position or is_closed(books.movements, at) { return false }
  gap_without = gap_of(books.movements, count) + balance([movement])
  match fault {
    :wrong_unit(meant) => units.size_on(books.packs, meant, movement.date) is some(size)
      and movement.quantity * size
        == if movement.kind is :receipt { gap_without } else { -gap_without }
    :duplicate => gap_without == 0 and has_twin(books.movements, at)
  }
}

spec fn explains(books: Ledger, count: Count, at: Int) -> Bool {
  any fault: Fault { accounts_for(books, count, at, fault) }
}

// It doesn't matter whether a correction of that movement would be accepted.
pub spec fn is_explained(books: Ledger, count: Count) -> Bool {
  any at in 0..books.movements.size { explains(books, count, at) }
}

// Of several that would each explain the gap, it's the last in the books.
pub fn find(books: Ledger, count: Count) -> Mistake? {
  require count.position <= books.movements.size

  claim (result is not none) == is_explained(books, count)
  claim if result is some(found) {
    any at in 0..books.movements.size {
      books.movements[at].id == found.movement_id
        and accounts_for(books, count, at, found.fault)
        and every later in at + 1..books.movements.size { not explains(books, count, later) }
    }
  }

  gap = count.gap(ledger.balances(books.movements))
  first_open = ledger.first_open(books.movements)
  is_repeated = repeated(books.movements)
  for at, movement in reverse books.movements[..count.position] {
    if at < first_open { break }
    meant = movement.pieces + if movement.kind is :receipt { gap } else { -gap }
    if meant == 0 and is_repeated[at] {
      return Mistake { movement_id: movement.id, fault: :duplicate }
    }

    if unit_giving(books.packs, movement, meant) is some(unit) {
      return Mistake { movement_id: movement.id, fault: :wrong_unit(unit) }
    }
  }

  none
}

// A unit in which the movement's quantity would be that many pieces.
fn unit_giving(packs: [PackSize], movement: Movement, pieces: Int) -> Text? {
  claim every unit: Text {
    if units.size_on(packs, unit, movement.date) is some(size)
        and movement.quantity * size == pieces {
      result is not none
    }
  }

  claim if result is some(unit) {
    units.size_on(packs, unit, movement.date) is some(size) and movement.quantity * size == pieces
  }

  if movement.quantity == pieces { return units.piece }
  packs.first_where(pack => {
    movement.quantity * pack.pieces == pieces
      and units.size_on(packs, pack.unit, movement.date) == pack.pieces
  })?.unit
}

// What a clerk types, apart from the reference.
data Typed { kind: Kind, date: Date, quantity: Amount, unit: Text, total_paid: Price? }

fn typed(movement: Movement) -> Typed {
  Typed {
    kind: movement.kind,
    date: movement.date,
    quantity: movement.quantity,
    unit: movement.unit,
    total_paid: movement.total_paid,
  }
}

// Says of each movement whether another is just like it.
fn repeated(movements: [Movement]) -> List<Bool> {
  claim result.size == movements.size
  claim every at in 0..movements.size { result[at] == has_twin(movements, at) }

  var is_repeated = List.filled(movements.size, false), seen = Map<Typed, Size>()
  for at, movement in movements {
    invariant is_repeated.size == movements.size
    invariant every key: Typed {
      if seen.get(key) is some(first) {
        first < at and not movements[first].is_write_off() and typed(movements[first]) == key
      }
    }

    invariant every done in 0..at {
      movements[done].is_write_off()
        or seen.get(typed(movements[done])) is some(first)
          and (first == done or is_repeated[first] and is_repeated[done])
    }

    invariant every each in 0..movements.size {
      if is_repeated[each] { has_twin(movements, each) }
    }

    if movement.is_write_off() { continue }
    key = typed(movement)
    if seen.get(key) is some(first) {
      is_repeated[first] = true
      is_repeated[at] = true
    } else {
      seen[key] = at
    }
  }

  is_repeated
}
