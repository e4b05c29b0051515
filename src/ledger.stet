// One item's books as a plain value: what stands today, after any corrections.
import json { Json }
import sql { Row }

pub type Money = Decimal(2)
pub type Price = Money where 0 <= it <= 1_000_000_000

pub type Kind = receipt | issue
pub Kind is Json
pub Kind is Row

pub fn Kind.signed(self, pieces: Int) -> Int {
  match self {
    :receipt => pieces
    :issue => -pieces
  }
}

// With the limit on an Amount, this keeps every sum over an item's books inside an Int.
pub const max_movements = 100_000
