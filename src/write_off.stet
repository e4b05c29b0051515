// Decides whether a count's gap may be written off, or a write-off undone, and what that would do
// to the books.
import ./ledger { Count, Ledger, Money, Movement, Price, Summary, summary }
import ./search
import ./units

pub type Gap = Int
  where -1_000_000_000 <= it <= 1_000_000_000 and it != 0, "must be 1 to a billion, either way"

// What a supervisor asks for. Only a surplus has a value.
pub data Request { gap: Gap, value: Price?, anyway: Bool } where (gap > 0) == (value is not none)

// Only `judge` makes one, so whatever is shown or booked has passed its tests.
pub type WriteOff {
  pub readonly count: Count,
  pub readonly request: Request,
  pub readonly before: Summary,
  pub readonly after: Summary,
}

// The first that applies is given.
pub type Refusal = books_closed | gap_changed | explained

pub fn judge(books: Ledger, count: Count, request: Request) -> WriteOff {
  require count.position <= books.movements.size

  if is_written_off_from(books.movements, count) { fail Refusal.books_closed }
  if count.gap(ledger.balances(books.movements)) != request.gap { fail Refusal.gap_changed }
  if not request.anyway and is_explained(books, count) { fail Refusal.explained }

  var booked = copy books.movements
  booked.insert(count.position, entry_for(count, request))
  before = summary(books.movements, books.counts)
  after = summary(booked, counts_after(books, count))
  WriteOff { count, request, before, after }
}

// The write-off just before a count may be an earlier count's, so its position isn't enough.
fn is_written_off_from(movements: [Movement], count: Count) -> Bool {
  count.position < ledger.first_open(movements)
    or movements.any(movement => movement.written_off_at == count.id)
}

fn is_explained(books: Ledger, count: Count) -> Bool {
  var is_found = false
  search.each_suspect(books, count, is_exact: true, (_, _) => is_found = true)
  is_found
}

// It has no id until it's saved.
fn entry_for(count: Count, request: Request) -> Movement {
  Movement {
    id: 0,
    kind: if request.gap > 0 { :receipt } else { :issue },
    date: count.date,
    quantity: request.gap.abs(),
    unit: units.piece,
    pieces: request.gap.abs(),
    total_paid: request.value,
    written_off_at: count.id,
  }
}

// This count and the later ones have one more movement before them.
fn counts_after(books: Ledger, count: Count) -> List<Count> {
  books.counts.map(other => {
    is_earlier = other.date < count.date or (other.date == count.date and other.id < count.id)
    Count { ..other, position: if is_earlier { other.position } else { other.position + 1 } }
  })
}

// Only `undo` makes one.
pub type Undo { pub readonly entry: Movement, pub readonly value_change: Money }

// Takes out the write-off at that position. It's none if a later one has closed those books.
pub fn undo(movements: [Movement], at: Size) -> Undo? {
  require at < movements.size, movements[at].is_write_off()

  if at + 1 < ledger.first_open(movements) { return none }
  var reopened = copy movements
  _ = reopened.remove(at)
  value_change = ledger.stock_after(reopened).value - ledger.stock_after(movements).value
  Undo { entry: movements[at], value_change }
}
