// One item's books as a plain value: what stands today, after any corrections.
import json { Json }
import sql { Row }
import time { Date }
import ./units { Amount, PackSize }

pub type Money = Decimal(2)
pub type Price = Money where 0 <= it <= 1_000_000_000

pub type Kind = receipt | issue
pub Kind is Json
pub Kind is Row

pub fn Kind.signed(self, pieces: Amount) -> Int {
  match self {
    :receipt => pieces
    :issue => -pieces
  }
}

// With the limit on an Amount, these keep every sum over an item's books inside an Int.
pub const max_movements = 100_000
pub const max_counts = 10_000

pub type Counted = Int where 0 <= it <= 1_000_000_000_000

pub data Movement {
  id: Int,
  kind: Kind,
  date: Date,
  quantity: Amount,
  unit: Text,
  pieces: Amount,
  total_paid: Price?,
} where (kind is :receipt) == (total_paid is not none)

pub Movement is Row

pub fn Movement.change(self) -> Int { @kind.signed(@pieces) }

pub spec fn balance(movements: [Movement]) -> Int {
  movements.sum(movement => if movement.kind is :receipt {
    movement.pieces
  } else {
    -movement.pieces
  })
}

// Item n is the balance after the first n movements.
pub fn balances(movements: [Movement]) -> List<Int> {
  claim result.size == movements.size + 1
  claim every n in 0..=movements.size { result[n] == balance(movements[..n]) }

  var running: List<Int> = [0]
  for at, movement in movements { running.push(running[at] + movement.change()) }
  running
}

// `position` is the number of movements that came before it.
pub data Count { id: Int, pieces: Counted, position: Size }
pub Count is Row

pub fn Count.gap(self, running: [Int]) -> Int { @pieces - running[@position] }

// The movements are in the order that they happened.
pub data Ledger { packs: List<PackSize>, movements: List<Movement>, counts: List<Count> }
  where every count in counts { count.position <= movements.size }

spec fn cents_paid(movements: [Movement]) -> Int {
  movements.sum(movement => if movement.total_paid is some(paid) { paid.units } else { 0 })
}

pub data Stock { pieces: Int, value: Money }
pub Stock is Json

// Stock leaves first in, first out, so what's left came from the latest receipts.
pub fn stock_after(movements: [Movement]) -> Stock {
  claim result.pieces == balance(movements)
  claim 0 <= result.value.units <= cents_paid(movements)
  claim if result.pieces <= 0 { result.value == 0 }

  pieces = movements.sum(movement => movement.change())
  var value: Money = 0, unvalued = pieces
  for movement in reverse movements {
    if unvalued <= 0 { break }
    paid = movement.total_paid else continue
    left = min(unvalued, movement.pieces)
    value += paid.mul_div(left, movement.pieces, :half_even) else panic("a share of a price fits")
    unvalued -= left
  }

  Stock { pieces, value }
}
