// One item's books as a plain value: what stands today, after any corrections.
import json { Json }
import sql { Row }
import time { Date }
import ./units { Amount, PackSize }

pub type Money = Decimal(2)
pub type Price = Money where 0 <= it <= 1_000_000_000

pub type Kind = receipt | issue
pub Kind is Json
pub Kind is Row

pub fn Kind.signed(self, pieces: Amount) -> Int {
  match self {
    :receipt => pieces
    :issue => -pieces
  }
}

// With the limit on an Amount, these keep every sum over an item's books inside an Int. Each count
// may add one write-off to the movements.
pub const max_movements = 100_000
pub const max_counts = 10_000

pub type Counted = Int where 0 <= it <= 1_000_000_000_000

// A write-off is a receipt if it's a surplus, and an issue if it's a shortfall.
pub data Movement {
  id: Int,
  kind: Kind,
  date: Date,
  quantity: Amount,
  unit: Text,
  pieces: Amount,
  total_paid: Price?,
  written_off_at: Int? = none,  // The id of a write-off's count, which comes just after it.
} where (kind is :receipt) == (total_paid is not none)

pub Movement is Row

pub fn Movement.change(self) -> Int { @kind.signed(@pieces) }

pub fn Movement.is_write_off(self) -> Bool { @written_off_at is not none }

// A write-off closes the books up to and including itself.
pub spec fn is_closed(movements: [Movement], at: Int) -> Bool {
  any later in max(at, 0)..movements.size { movements[later].written_off_at is not none }
}

// The movements before this position are closed.
pub fn first_open(movements: [Movement]) -> Size {
  claim result <= movements.size
  claim every at in 0..movements.size { (at < result) == is_closed(movements, at) }

  latest = movements.find_last_where(movement => movement.is_write_off()) else return 0
  latest + 1
}

pub spec fn balance(movements: [Movement]) -> Int {
  movements.sum(movement => if movement.kind is :receipt {
    movement.pieces
  } else {
    -movement.pieces
  })
}

// Item n is the balance after the first n movements.
pub fn balances(movements: [Movement]) -> List<Int> {
  claim result.size == movements.size + 1
  claim every n in 0..=movements.size { result[n] == balance(movements[..n]) }

  var running: List<Int> = [0]
  for at, movement in movements { running.push(running[at] + movement.change()) }
  running
}

pub fn overdraws(before: [Int], after: [Int]) -> Bool {
  require before.size == after.size
  claim result == any n in 0..after.size { after[n] < min(before[n], 0) }

  for n, pieces in after {
    if pieces < 0 and pieces < before[n] { return true }
  }

  false
}

// `position` is the number of movements that came before it.
pub data Count { id: Int, date: Date, pieces: Counted, position: Size }
pub Count is Row

pub fn Count.gap(self, running: [Int]) -> Int { @pieces - running[@position] }

pub spec fn gap_of(movements: [Movement], count: Count) -> Int {
  count.pieces - balance(movements[..min(count.position, movements.size)])
}

pub spec fn total_gap_of(movements: [Movement], counts: [Count]) -> Int {
  counts.sum(count => gap_of(movements, count).abs())
}

// The movements are in the order that they happened.
pub data Ledger { packs: List<PackSize>, movements: List<Movement>, counts: List<Count> }
  where every count in counts { count.position <= movements.size }

spec fn cents_paid(movements: [Movement]) -> Int {
  movements.sum(movement => if movement.total_paid is some(paid) { paid.units } else { 0 })
}

spec fn received(movements: [Movement]) -> Int {
  movements.sum(movement => if movement.kind is :receipt { movement.pieces } else { 0 })
}

spec fn issued(movements: [Movement]) -> Int {
  movements.sum(movement => if movement.kind is :issue { movement.pieces } else { 0 })
}

// What `left` of a receipt's pieces are worth, to the nearest cent. A half goes to the even one.
spec fn share_in_cents(movement: Movement, left: Int) -> Int {
  paid = movement.total_paid else return 0
  cents = paid.units * left / movement.pieces
  twice_rest = 2 * (paid.units * left % movement.pieces)
  if twice_rest == movement.pieces { return cents + cents % 2 }
  if twice_rest < movement.pieces { cents } else { cents + 1 }
}

// What the receipts are worth once the first `gone` pieces that came in have left.
spec fn cents_left(movements: [Movement], gone: Int) -> Int {
  latest = movements.last() else return 0
  left = min(max(received(movements) - gone, 0), latest.pieces)
  cents_left(movements[..movements.size - 1], gone) + share_in_cents(latest, left)
}

pub spec fn value_in_cents(movements: [Movement]) -> Int {
  cents_left(movements, issued(movements))
}

proof fn nothing_left(movements: [Movement], gone: Int) {
  claim if received(movements) <= gone { cents_left(movements, gone) == 0 }

  if movements.size > 0 { nothing_left(movements[..movements.size - 1], gone) }
}

proof fn everything_left(movements: [Movement]) {
  claim cents_left(movements, 0) == cents_paid(movements)

  if movements.size > 0 { everything_left(movements[..movements.size - 1]) }
}

pub data Stock { pieces: Int, value: Money }
pub Stock is Json

// Stock leaves first in, first out, so what's left came from the latest receipts.
pub fn stock_after(movements: [Movement]) -> Stock {
  claim result.pieces == balance(movements)
  claim result.value.units == value_in_cents(movements)

  // No money is made up, and none is lost before anything has been issued.
  claim 0 <= result.value.units <= cents_paid(movements)
  claim if issued(movements) == 0 { result.value.units == cents_paid(movements) } by {
    everything_left(movements)
  }

  claim if result.pieces <= 0 { result.value == 0 }

  pieces = movements.sum(movement => movement.change())
  var value: Money = 0, unvalued = pieces
  for at, movement in reverse movements {
    invariant max(unvalued, 0) == max(received(movements[..at]) - issued(movements), 0)
    invariant value.units + cents_left(movements[..at], issued(movements))
      == value_in_cents(movements)

    proof nothing_left(movements[..at + 1], issued(movements))
    if unvalued <= 0 { break }
    paid = movement.total_paid else continue
    left = min(unvalued, movement.pieces)
    value += paid.mul_div(left, movement.pieces, :half_even) else panic("a share of a price fits")
    unvalued -= left
  }

  Stock { pieces, value }
}

// The books as a supervisor sees them, before or after a change to them.
pub data Summary { total_gap: Int, disagreeing_counts: Int, stock: Stock }
pub Summary is Json

pub spec fn describes(shown: Summary, movements: [Movement], counts: [Count]) -> Bool {
  shown.total_gap == total_gap_of(movements, counts)
    and shown.disagreeing_counts == counts.count(count => gap_of(movements, count) != 0)
    and shown.stock.pieces == balance(movements)
    and shown.stock.value.units == value_in_cents(movements)
}

pub fn summary(movements: [Movement], counts: [Count]) -> Summary {
  claim describes(result, movements, counts)

  running = balances(movements)
  Summary {
    total_gap: counts.sum(count => count.gap(running).abs()),
    disagreeing_counts: counts.count(count => count.gap(running) != 0),
    stock: stock_after(movements),
  }
}
