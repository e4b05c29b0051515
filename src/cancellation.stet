// Decides whether a movement may be cancelled, and what that would do to the books.
import ./ledger { Count, Ledger, Movement, Summary, balance, describes, gap_of, is_closed, summary }

// Only `judge` makes one, so whatever is shown or booked has passed its tests.
pub type Cancellation {
  pub readonly movement: Movement,
  pub readonly before: Summary,
  pub readonly after: Summary,
}

// The first that applies is given.
pub type Refusal = not_standing | is_write_off | books_closed

spec fn without(movements: [Movement], at: Size) -> [Movement] {
  if at < movements.size { movements[..at] + movements[at + 1..] } else { movements }
}

// The count where it would have been, had that movement never been booked.
spec fn moved(count: Count, at: Size) -> Count {
  if at < count.position { Count { ..count, position: count.position - 1 } } else { count }
}

// It takes out one of these movements that isn't closed, and so isn't a write-off either. The
// figures describe these books with it and without it.
pub spec fn Cancellation.is_true_of(self, books: Ledger) -> Bool {
  any at in 0..books.movements.size { @takes_out(books, at) }
}

spec fn Cancellation.takes_out(self, books: Ledger, at: Size) -> Bool {
  books.movements.get(at) == some(@movement)
    and not is_closed(books.movements, at)
    and describes(@before, books.movements, books.counts)
    and describes(@after, without(books.movements, at), books.counts.map(count => moved(count, at)))
}

// Gaps and balances are no reason to refuse, since the right entry is often booked next.
pub fn judge(books: Ledger, movement_id: Int) -> Cancellation {
  spec found = books.movements.find_where(movement => movement.id == movement_id)

  claim succeeds == (found is some(at) and not is_closed(books.movements, at))
  claim if succeeds {
    result.movement.id == movement_id and result.is_true_of(books)
  }

  // The stock changes by that movement's pieces, and by nothing else.
  claim if succeeds {
    result.after.stock.pieces == result.before.stock.pieces - balance([result.movement])
  }

  // A count in closed books keeps its gap, so one that was written off still agrees.
  claim if succeeds and found is some(at) {
    every count in books.counts {
      if is_closed(books.movements, count.position - 1) {
        gap_of(without(books.movements, at), moved(count, at)) == gap_of(books.movements, count)
      }
    }
  }

  // While nothing has been issued, a cancelled receipt takes just its own price off the value.
  claim if succeeds and books.movements.all(each => each.kind is :receipt) {
    result.movement.total_paid is some(paid)
      and result.after.stock.value.units == result.before.stock.value.units - paid.units
  }

  at = books.movements.find_where(movement => movement.id == movement_id)
    else fail Refusal.not_standing
  if books.movements[at].is_write_off() { fail Refusal.is_write_off }
  if at < ledger.first_open(books.movements) { fail Refusal.books_closed }

  var remaining = copy books.movements
  movement = remaining.remove(at)
  before = summary(books.movements, books.counts)
  after = summary(remaining, counts_without(books, at))
  Cancellation { movement, before, after }
}

// The counts that came after that movement have one fewer before them.
fn counts_without(books: Ledger, at: Size) -> List<Count> {
  claim result == books.counts.map(count => moved(count, at))

  books.counts.map(count => {
    Count {
      ..count,
      position: if count.position > at { count.position - 1 } else { count.position },
    }
  })
}
