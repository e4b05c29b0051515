// Decides whether one movement may be read in another unit, and what that would do to the books.
import json { Json }
import ./ledger { Count, Ledger, Movement, Stock, balance, gap_of, overdraws, total_gap_of }
import ./units { Amount, Conversion }

// The books as a supervisor sees them, before or after a correction.
pub data Standing {
  gap: Int,        // Of the count in question: the pieces counted, less those on the books.
  total_gap: Int,  // How far all of the item's counts are from the books, added up.
  disagreeing_counts: Int,
  stock: Stock,
}

pub Standing is Json

// Only `propose` makes one, so whatever is shown or booked has passed its tests.
pub type Proposal {
  pub readonly count_id: Int,
  pub readonly movement: Movement,
  pub readonly unit: Text,
  pub readonly conversion: Conversion,
  pub readonly before: Standing,
  pub readonly after: Standing,
}

pub type Refusal = books_closed | gap_not_shrunk | contradicts_counts | negative_balance

spec fn reread(movements: [Movement], at: Int, pieces: Amount) -> [Movement] {
  movement = movements.get(at) else return movements
  movements.with_item_at(at, Movement { ..movement, pieces })
}

spec fn is_improvement(books: Ledger, count: Count, corrected: [Movement]) -> Bool {
  gap_of(corrected, count).abs() < gap_of(books.movements, count).abs()
    and total_gap_of(corrected, books.counts) < total_gap_of(books.movements, books.counts)
    and every n in 0..=min(corrected.size, books.movements.size) {
      balance(corrected[..n]) >= min(balance(books.movements[..n]), 0)
    }
}

// It corrects one of these movements that isn't closed, by the size in force, improves these books,
// and describes them.
pub spec fn Proposal.is_true_of(self, books: Ledger, count: Count) -> Bool {
  any at in 0..books.movements.size { @corrects(books, count, at) }
}

spec fn Proposal.corrects(self, books: Ledger, count: Count, at: Int) -> Bool {
  corrected = reread(books.movements, at, @conversion.pieces)
  books.movements.get(at) == some(@movement)
    and not ledger.is_closed(books.movements, at)
    and @count_id == count.id
    and units.is_in_force(books.packs, @unit, @movement.date, @conversion.pack_size)
    and @conversion.pieces == @movement.quantity * @conversion.pack_size
    and is_improvement(books, count, corrected)
    and describes(@before, books.movements, books.counts, count)
    and describes(@after, corrected, books.counts, count)
}

pub fn propose(books: Ledger, count: Count, at: Size, unit: Str) -> Proposal {
  require at < books.movements.size, count.position <= books.movements.size
  spec booked = books.movements[at]

  claim succeeds
    == (units.size_on(books.packs, unit, booked.date) is some(size)
      and Amount.of(booked.quantity * size) is some(pieces)
      and not ledger.is_closed(books.movements, at)
      and is_improvement(books, count, reread(books.movements, at, pieces)))
  claim if succeeds {
    result.movement == booked
      and result.unit == unit
      and result.count_id == count.id
      and units.is_in_force(books.packs, unit, booked.date, result.conversion.pack_size)
      and result.conversion.pieces == booked.quantity * result.conversion.pack_size
  }

  claim if succeeds {
    describes(result.before, books.movements, books.counts, count)
      and describes(
        result.after,
        reread(books.movements, at, result.conversion.pieces),
        books.counts,
        count,
      )
  }

  claim if succeeds {
    result.corrects(books, count, at) and result.is_true_of(books, count)
  }

  // Nobody is blamed for a count that was right, or for one that came before their entry.
  claim if succeeds { result.before.gap != 0 and at < count.position }

  // A count in closed books keeps its gap, so one that was written off still agrees.
  claim if succeeds {
    every other in books.counts {
      if ledger.is_closed(books.movements, other.position - 1) {
        gap_of(reread(books.movements, at, result.conversion.pieces), other)
          == gap_of(books.movements, other)
      }
    }
  }

  // A store that has stock on its books is never left owing some.
  claim if succeeds and result.before.stock.pieces >= 0 { result.after.stock.pieces >= 0 }

  // A correction moves no money, so while nothing has been issued it can't change the value.
  claim if succeeds and books.movements.all(each => each.kind is :receipt) {
    result.after.stock.value == result.before.stock.value
  }

  movement = books.movements[at]
  conversion = units.convert(books.packs, movement.quantity, unit, movement.date)
  if at < ledger.first_open(books.movements) { fail Refusal.books_closed }
  var corrected = copy books.movements
  corrected[at].pieces = conversion.pieces

  before = standing(books.movements, books.counts, count)
  after = standing(corrected, books.counts, count)
  if after.gap.abs() >= before.gap.abs() { fail Refusal.gap_not_shrunk }
  if after.total_gap >= before.total_gap { fail Refusal.contradicts_counts }
  if overdraws(ledger.balances(books.movements), ledger.balances(corrected)) {
    fail Refusal.negative_balance
  }

  Proposal { count_id: count.id, movement, unit, conversion, before, after }
}

spec fn describes(shown: Standing, movements: [Movement], counts: [Count], count: Count) -> Bool {
  shown.gap == gap_of(movements, count)
    and shown.total_gap == total_gap_of(movements, counts)
    and shown.disagreeing_counts == counts.count(each => gap_of(movements, each) != 0)
    and shown.stock.pieces == balance(movements)
    and shown.stock.value.units == ledger.value_in_cents(movements)
}

fn standing(movements: [Movement], counts: [Count], count: Count) -> Standing {
  claim describes(result, movements, counts, count)

  balances = ledger.balances(movements)
  Standing {
    gap: count.gap(balances),
    total_gap: counts.sum(each => each.gap(balances).abs()),
    disagreeing_counts: counts.count(each => each.gap(balances) != 0),
    stock: ledger.stock_after(movements),
  }
}
