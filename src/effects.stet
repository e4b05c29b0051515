// What a resize, a write-off or a cancellation does to the books, as it's shown and as it's stored.
import json { Json }
import sql { Row }
import ./ledger { Money, Stock, Summary }

pub data Effect is Json { before: Summary, after: Summary, value_change: Money }

pub fn Effect.new(before: Summary, after: Summary) -> Effect {
  Effect { before, after, value_change: after.stock.value - before.stock.value }
}

// Each of their three tables has these columns, which its insert has to name one by one.
pub data StoredEffect is Row {
  total_gap_before: Int,
  total_gap_after: Int,
  disagreeing_before: Int,
  disagreeing_after: Int,
  stock_before: Int,
  stock_after: Int,
  value_before: Money,
  value_after: Money,
}

pub fn StoredEffect.view(self) -> Effect {
  before = Summary {
    total_gap: @total_gap_before,
    disagreeing_counts: @disagreeing_before,
    stock: Stock { pieces: @stock_before, value: @value_before },
  }

  after = Summary {
    total_gap: @total_gap_after,
    disagreeing_counts: @disagreeing_after,
    stock: Stock { pieces: @stock_after, value: @value_after },
  }

  Effect(before, after)
}
