// Decides whether a movement may be cancelled, and what that would do to the books.
import ./ledger { Count, Ledger, Movement, Summary, summary }

// Only `judge` makes one, so whatever is shown or booked has passed its tests.
pub type Cancellation {
  pub readonly movement: Movement,
  pub readonly before: Summary,
  pub readonly after: Summary,
}

// The first that applies is given.
pub type Refusal = not_standing | is_write_off | books_closed

// Gaps and balances are no reason to refuse, since the right entry is often booked next.
pub fn judge(books: Ledger, movement_id: Int) -> Cancellation {
  at = books.movements.find_where(movement => movement.id == movement_id)
    else fail Refusal.not_standing
  if books.movements[at].is_write_off() { fail Refusal.is_write_off }
  if at < ledger.first_open(books.movements) { fail Refusal.books_closed }

  var remaining = copy books.movements
  movement = remaining.remove(at)
  before = summary(books.movements, books.counts)
  after = summary(remaining, counts_without(books, at))
  Cancellation { movement, before, after }
}

// The counts that came after that movement have one fewer before them.
fn counts_without(books: Ledger, at: Size) -> List<Count> {
  books.counts.map(count => {
    Count {
      ..count,
      position: if count.position > at { count.position - 1 } else { count.position },
    }
  })
}
