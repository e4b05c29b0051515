// Decides whether a count's gap may be written off, or a write-off undone, and what that would do
// to the books.
import ./ledger {
  Count, Ledger, Money, Movement, Price, Summary, describes, gap_of, summary, value_in_cents,
}
import ./mistake { Mistake }
import ./units

pub type Gap = Int
  where -1_000_000_000 <= it <= 1_000_000_000 and it != 0, "must be 1 to a billion, either way"

// What a supervisor asks for. Only a surplus has a value.
pub data Request { gap: Gap, value: Price?, anyway: Bool } where (gap > 0) == (value is not none)

// Only `judge` makes one, so whatever is shown or booked has passed its tests.
pub type WriteOff {
  pub readonly count: Count,
  pub readonly request: Request,
  pub readonly entry: Movement,
  pub readonly before: Summary,
  pub readonly after: Summary,
}

// The first that applies is given.
pub type Refusal = books_closed | gap_changed | explained(Mistake)

// This count or a later one has a write-off.
spec fn is_closed_at(movements: [Movement], count: Count) -> Bool {
  any at in 0..movements.size {
    movements[at].written_off_at is some(id) and (id == count.id or at >= count.position)
  }
}

spec fn with_entry(movements: [Movement], count: Count, entry: Movement) -> [Movement] {
  at = min(count.position, movements.size)
  movements[..at] + [entry] + movements[at..]
}

// The entry comes before its own count and every later one.
spec fn moved(other: Count, count: Count) -> Count {
  if count.date < other.date or (count.date == other.date and count.id <= other.id) {
    return Count { ..other, position: Size.of(other.position + 1) else other.position }
  }

  other
}

// Its entry is the whole gap of a count in open books, at the value that was given. That count then
// agrees, and the figures describe these books without the entry and with it.
pub spec fn WriteOff.is_true_of(self, books: Ledger, count: Count) -> Bool {
  booked = with_entry(books.movements, count, @entry)
  @count == count
    and not is_closed_at(books.movements, count)
    and @request.gap == gap_of(books.movements, count)
    and ledger.balance([@entry]) == @request.gap
    and @entry.total_paid == @request.value
    and @entry.date == count.date
    and @entry.written_off_at == some(count.id)
    and gap_of(booked, moved(count, count)) == 0
    and describes(@before, books.movements, books.counts)
    and describes(@after, booked, books.counts.map(other => moved(other, count)))
}

pub fn judge(books: Ledger, count: Count, request: Request) -> WriteOff {
  require count.position <= books.movements.size

  claim if succeeds {
    result.request == request and result.is_true_of(books, count)
  }

  claim succeeds
    == (not is_closed_at(books.movements, count)
      and gap_of(books.movements, count) == request.gap
      and (request.anyway or not mistake.is_explained(books, count)))

  // The stock changes by the gap, and by nothing else.
  claim if succeeds {
    result.after.stock.pieces == result.before.stock.pieces + request.gap
  }

  if is_written_off_from(books.movements, count) { fail Refusal.books_closed }
  if count.gap(ledger.balances(books.movements)) != request.gap { fail Refusal.gap_changed }
  if not request.anyway and mistake.find(books, count) is some(found) {
    fail Refusal.explained(found)
  }

  entry = entry_for(count, request)
  var booked = copy books.movements
  booked.insert(count.position, entry)
  before = summary(books.movements, books.counts)
  after = summary(booked, counts_after(books, count))
  WriteOff { count, request, entry, before, after }
}

// The write-off just before a count may be an earlier count's, so its position isn't enough.
fn is_written_off_from(movements: [Movement], count: Count) -> Bool {
  claim result == is_closed_at(movements, count)

  count.position < ledger.first_open(movements)
    or movements.any(movement => movement.written_off_at == count.id)
}

// It has no id until it's saved.
fn entry_for(count: Count, request: Request) -> Movement {
  Movement {
    id: 0,
    kind: if request.gap > 0 { :receipt } else { :issue },
    date: count.date,
    quantity: request.gap.abs(),
    unit: units.piece,
    pieces: request.gap.abs(),
    total_paid: request.value,
    written_off_at: count.id,
  }
}

// This count and the later ones have one more movement before them.
fn counts_after(books: Ledger, count: Count) -> List<Count> {
  claim result == books.counts.map(other => moved(other, count))

  books.counts.map(other => {
    is_earlier = other.date < count.date or (other.date == count.date and other.id < count.id)
    Count { ..other, position: if is_earlier { other.position } else { other.position + 1 } }
  })
}

// Only `undo` makes one.
pub type Undo { pub readonly entry: Movement, pub readonly value_change: Money }

// It takes out the latest write-off, and reports what that does to the value of these books.
pub spec fn Undo.is_true_of(self, movements: [Movement]) -> Bool {
  any at in 0..movements.size {
    movements[at] == @entry
      and @entry.written_off_at is not none
      and not ledger.is_closed(movements, at + 1)
      and @value_change.units
        == value_in_cents(movements[..at] + movements[at + 1..]) - value_in_cents(movements)
  }
}

// Takes out the write-off at that position. It's none if a later one has closed those books.
pub fn undo(movements: [Movement], at: Size) -> Undo? {
  require at < movements.size, movements[at].is_write_off()

  claim (result is none) == ledger.is_closed(movements, at + 1)
  claim if result is some(undone) {
    undone.entry == movements[at] and undone.is_true_of(movements)
  }

  if at + 1 < ledger.first_open(movements) { return none }
  var reopened = copy movements
  _ = reopened.remove(at)
  value_change = ledger.stock_after(reopened).value - ledger.stock_after(movements).value
  Undo { entry: movements[at], value_change }
}
