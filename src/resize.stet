// Decides whether a unit may be given another size from some date, and what that would do to the
// books.
import time { Date }
import ./ledger { Ledger, Movement, Summary, balance, describes, summary, total_gap_of }
import ./units { Amount, PackSize }

const max_rebooked = 5_000

// Only `judge` makes one, so whatever is shown or booked has passed its tests.
pub type Resize {
  pub readonly size: PackSize,
  pub readonly pieces_before: Amount,
  pub readonly rebooked_ids: List<Int>,
  pub readonly before: Summary,
  pub readonly after: Summary,
}

// The first that applies is given.
pub type Refusal =
  | no_pack_size
  | size_unchanged
  | over_quota
  | too_many_entries
  | too_many_pieces
  | books_closed
  | contradicts_counts
  | negative_balance

// It's in the size's unit, and comes after that size begins and before any later one does.
spec fn is_covered(packs: [PackSize], size: PackSize, movement: Movement) -> Bool {
  units.has_begun(size, movement.unit, movement.date) and every pack in packs {
    if units.has_begun(pack, movement.unit, movement.date) { pack.valid_from <= size.valid_from }
  }
}

spec fn at_size(packs: [PackSize], size: PackSize, movement: Movement) -> Movement {
  if not is_covered(packs, size, movement) { return movement }
  Movement { ..movement, pieces: Amount.of(movement.quantity * size.pieces) else movement.pieces }
}

spec fn resized(books: Ledger, size: PackSize) -> [Movement] {
  books.movements.map(movement => at_size(books.packs, size, movement))
}

spec fn covered(books: Ledger, size: PackSize) -> [Movement] {
  books.movements.filter(movement => is_covered(books.packs, size, movement))
}

spec fn is_replaced(pack: PackSize, size: PackSize) -> Bool {
  pack.unit == size.unit and pack.valid_from == size.valid_from
}

spec fn all_fit(books: Ledger, size: PackSize) -> Bool {
  every movement in books.movements {
    if is_covered(books.packs, size, movement) { movement.quantity * size.pieces <= 1_000_000_000 }
  }
}

spec fn is_within_limits(books: Ledger, size: PackSize) -> Bool {
  (books.packs.size < 50 or any pack in books.packs { is_replaced(pack, size) })
    and covered(books, size).size <= 5_000
    and all_fit(books, size)
}

spec fn covers_closed(books: Ledger, size: PackSize) -> Bool {
  any at in 0..books.movements.size {
    is_covered(books.packs, size, books.movements[at]) and ledger.is_closed(books.movements, at)
  }
}

spec fn does_no_harm(books: Ledger, rebooked: [Movement]) -> Bool {
  total_gap_of(rebooked, books.counts) <= total_gap_of(books.movements, books.counts)
    and every n in 0..=min(rebooked.size, books.movements.size) {
      balance(rebooked[..n]) >= min(balance(books.movements[..n]), 0)
    }
}

// It rebooks just the movements in its period, none of which is closed, does these books no harm,
// and describes them.
pub spec fn Resize.is_true_of(self, books: Ledger) -> Bool {
  units.is_in_force(books.packs, @size.unit, @size.valid_from, @pieces_before)
    and @rebooked_ids == covered(books, @size).map(movement => movement.id)
    and is_within_limits(books, @size)
    and not covers_closed(books, @size)
    and does_no_harm(books, resized(books, @size))
    and describes(@before, books.movements, books.counts)
    and describes(@after, resized(books, @size), books.counts)
}

// Giving just the covered movements the new size leaves each with the size that's then in force.
pub proof fn keeps_sizes_in_force(packs: [PackSize], size: PackSize, movement: Movement, was: Int) {
  require size.unit != units.piece, units.is_in_force(packs, movement.unit, movement.date, was)
  claim units.is_in_force(
    packs.filter(pack => not is_replaced(pack, size)) + [size],
    movement.unit,
    movement.date,
    if is_covered(packs, size, movement) { size.pieces } else { was },
  )
}

pub fn judge(books: Ledger, size: PackSize) -> Resize {
  require size.unit != units.piece

  claim succeeds
    == (units.size_on(books.packs, size.unit, size.valid_from) is some(was)
      and was != size.pieces
      and is_within_limits(books, size)
      and not covers_closed(books, size)
      and does_no_harm(books, resized(books, size)))
  claim if succeeds { result.size == size and result.is_true_of(books) }

  // Books that agreed with every count still do.
  claim if succeeds and result.before.total_gap == 0 { result.after.disagreeing_counts == 0 }

  // A count in closed books keeps its gap, so one that was written off still agrees.
  claim if succeeds {
    every count in books.counts {
      if ledger.is_closed(books.movements, count.position - 1) {
        ledger.gap_of(resized(books, size), count) == ledger.gap_of(books.movements, count)
      }
    }
  }

  // A store that has stock on its books is never left owing some.
  claim if succeeds and result.before.stock.pieces >= 0 { result.after.stock.pieces >= 0 }

  pieces_before =
    units.size_on(books.packs, size.unit, size.valid_from) else fail Refusal.no_pack_size
  if pieces_before == size.pieces { fail Refusal.size_unchanged }
  replaces = books.packs.any(pack => pack.unit == size.unit and pack.valid_from == size.valid_from)
  if not replaces and books.packs.size >= units.max_sizes { fail Refusal.over_quota }

  rebooked_ids = covered_ids(books, size)
  if rebooked_ids.size > max_rebooked { fail Refusal.too_many_entries }
  rebooked = rebook(books, size) else fail Refusal.too_many_pieces
  if reaches_closed(books, size) { fail Refusal.books_closed }

  before = summary(books.movements, books.counts)
  after = summary(rebooked, books.counts)
  if after.total_gap > before.total_gap { fail Refusal.contradicts_counts }
  if ledger.overdraws(ledger.balances(books.movements), ledger.balances(rebooked)) {
    fail Refusal.negative_balance
  }

  Resize { size, pieces_before, rebooked_ids, before, after }
}

fn covered_ids(books: Ledger, size: PackSize) -> List<Int> {
  claim result == covered(books, size).map(movement => movement.id)

  until = units.next_begins(books.packs, size.unit, size.valid_from)
  books.movements
    .filter(movement => is_in_period(movement, size, until))
    .map(movement => movement.id)
}

fn reaches_closed(books: Ledger, size: PackSize) -> Bool {
  claim result == covers_closed(books, size)

  until = units.next_begins(books.packs, size.unit, size.valid_from)
  closed = books.movements[..ledger.first_open(books.movements)]
  closed.any(movement => is_in_period(movement, size, until))
}

// Is none if a movement would be too many pieces.
fn rebook(books: Ledger, size: PackSize) -> List<Movement>? {
  claim (result is not none) == all_fit(books, size)
  claim if result is some(movements) { movements == resized(books, size) }

  until = units.next_begins(books.packs, size.unit, size.valid_from)
  var rebooked = List<Movement>()
  for at, movement in books.movements {
    invariant rebooked == books.movements[..at].map(each => at_size(books.packs, size, each))

    pieces = if is_in_period(movement, size, until) {
      try Amount.of(movement.quantity * size.pieces)
    } else {
      movement.pieces
    }

    rebooked.push(Movement { ..movement, pieces })
  }

  rebooked
}

fn is_in_period(movement: Movement, size: PackSize, until: Date?) -> Bool {
  if until is some(end) and movement.date >= end { return false }
  movement.unit == size.unit and movement.date >= size.valid_from
}
