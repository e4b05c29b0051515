// Decides whether one movement may be read in another unit, and what that would do to the books.
import ./ledger {
  Count, Ledger, Movement, Summary, balance, describes, gap_of, overdraws, summary, total_gap_of,
}
import ./units { Amount, Conversion }

// Only `propose` makes one, so whatever is shown or booked has passed its tests.
pub type Proposal {
  pub readonly count_id: Int,
  pub readonly movement: Movement,
  pub readonly unit: Text,
  pub readonly conversion: Conversion,
  pub readonly gap_before: Int,  // That count's pieces, less those on the books.
  pub readonly gap_after: Int,
  pub readonly before: Summary,
  pub readonly after: Summary,
}

pub type Refusal = books_closed | gap_not_shrunk | contradicts_counts | negative_balance

spec fn reread(movements: [Movement], at: Int, pieces: Amount) -> [Movement] {
  movement = movements.get(at) else return movements
  movements.with_item_at(at, Movement { ..movement, pieces })
}

spec fn is_improvement(books: Ledger, count: Count, corrected: [Movement]) -> Bool {
  gap_of(corrected, count).abs() < gap_of(books.movements, count).abs()
    and total_gap_of(corrected, books.counts) < total_gap_of(books.movements, books.counts)
    and every n in 0..=min(corrected.size, books.movements.size) {
      balance(corrected[..n]) >= min(balance(books.movements[..n]), 0)
    }
}

// It corrects one of these movements that isn't closed, by the size in force, improves these books,
// and describes them.
pub spec fn Proposal.is_true_of(self, books: Ledger, count: Count) -> Bool {
  any at in 0..books.movements.size { @corrects(books, count, at) }
}

spec fn Proposal.corrects(self, books: Ledger, count: Count, at: Int) -> Bool {
  corrected = reread(books.movements, at, @conversion.pieces)
  books.movements.get(at) == some(@movement)
    and not ledger.is_closed(books.movements, at)
    and @count_id == count.id
    and units.is_in_force(books.packs, @unit, @movement.date, @conversion.pack_size)
    and @conversion.pieces == @movement.quantity * @conversion.pack_size
    and is_improvement(books, count, corrected)
    and @gap_before == gap_of(books.movements, count)
    and @gap_after == gap_of(corrected, count)
    and describes(@before, books.movements, books.counts)
    and describes(@after, corrected, books.counts)
}

pub fn propose(books: Ledger, count: Count, at: Size, unit: Str) -> Proposal {
  require at < books.movements.size, count.position <= books.movements.size
  spec booked = books.movements[at]

  claim succeeds
    == (units.size_on(books.packs, unit, booked.date) is some(size)
      and Amount.of(booked.quantity * size) is some(pieces)
      and not ledger.is_closed(books.movements, at)
      and is_improvement(books, count, reread(books.movements, at, pieces)))
  claim if succeeds {
    result.movement == booked
      and result.unit == unit
      and result.count_id == count.id
      and units.is_in_force(books.packs, unit, booked.date, result.conversion.pack_size)
      and result.conversion.pieces == booked.quantity * result.conversion.pack_size
  }

  claim if succeeds {
    result.corrects(books, count, at) and result.is_true_of(books, count)
  }

  // Nobody is blamed for a count that was right, or for one that came before their entry.
  claim if succeeds { result.gap_before != 0 and at < count.position }

  // A count in closed books keeps its gap, so one that was written off still agrees.
  claim if succeeds {
    every other in books.counts {
      if ledger.is_closed(books.movements, other.position - 1) {
        gap_of(reread(books.movements, at, result.conversion.pieces), other)
          == gap_of(books.movements, other)
      }
    }
  }

  // A store that has stock on its books is never left owing some.
  claim if succeeds and result.before.stock.pieces >= 0 { result.after.stock.pieces >= 0 }

  // A correction moves no money, so while nothing has been issued it can't change the value.
  claim if succeeds and books.movements.all(each => each.kind is :receipt) {
    result.after.stock.value == result.before.stock.value
  }

  movement = books.movements[at]
  conversion = units.convert(books.packs, movement.quantity, unit, movement.date)
  if at < ledger.first_open(books.movements) { fail Refusal.books_closed }
  var corrected = copy books.movements
  corrected[at].pieces = conversion.pieces

  balances_before = ledger.balances(books.movements)
  balances_after = ledger.balances(corrected)
  (gap_before, gap_after) = (count.gap(balances_before), count.gap(balances_after))
  if gap_after.abs() >= gap_before.abs() { fail Refusal.gap_not_shrunk }

  before = summary(books.movements, books.counts)
  after = summary(corrected, books.counts)
  if after.total_gap >= before.total_gap { fail Refusal.contradicts_counts }
  if overdraws(balances_before, balances_after) { fail Refusal.negative_balance }

  // The stock is the last of those balances. Without this step, the proof takes a long search.
  prove balances_after[corrected.size] >= min(balances_before[corrected.size], 0)

  Proposal { count_id: count.id, movement, unit, conversion, gap_before, gap_after, before, after }
}
