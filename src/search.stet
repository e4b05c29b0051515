// Finds every reading that `proposal.propose` would accept, in one pass over the books. Asking it
// about each would replay the books once for every movement and unit.
import time { Date }
import ./ledger { Count, Ledger }
import ./units { Amount, PackSize }

pub data Reading {
  unit: Text,
  pieces: Amount,
  gap_closed: F64,        // The share of the count's gap that it closes, above 0 and up to 1.
  total_gap_closed: F64,  // The same for all of the item's counts together.
}

// Calls `visit` with the position and the readings of each movement that has any, latest first.
pub fn each_suspect(books: Ledger, count: Count, visit: fn(Size, [Reading])) {
  balances = ledger.balances(books.movements)
  gap = count.gap(balances)
  total_gap = books.counts.sum(each => each.gap(balances).abs())

  var earlier = books.counts.sorted_by(each => each.position), later = Gaps {}
  var lowest_balance = Int.max_value(), sizes = SizesInForce {}
  for at, movement in reverse books.movements {
    if movement.is_write_off() { break }  // The rest are closed.
    lowest_balance = min(lowest_balance, balances[at + 1])
    while earlier.last() is some(latest) and latest.position > at {
      later.add(latest.gap(balances))
      _ = earlier.pop()
    }

    if at >= count.position { continue }
    sizes.move_to(books.packs, movement.date)
    var readings = List<Reading>()
    for unit, size in sizes.by_unit {
      pieces = Amount.of(movement.quantity * size) else continue

      // Every later balance rises by this much, so every later gap falls by it.
      shift = movement.kind.signed(pieces) - movement.change()
      closed = gap.abs() - (gap - shift).abs()
      if closed <= 0 or (shift < 0 and lowest_balance + shift < 0) { continue }
      total_closed = later.distance_from(0) - later.distance_from(shift)
      if total_closed <= 0 { continue }

      readings.push(Reading {
        unit,
        pieces,
        gap_closed: F64(closed) / F64(gap.abs()),
        total_gap_closed: F64(total_closed) / F64(total_gap),
      })
    }

    if not readings.is_empty() { visit(at, readings) }
  }
}

// Item n of `sums` is the sum of the n lowest gaps.
type Gaps { sorted: List<Int> = [], sums: List<Int> = [0] }

fn Gaps.add(edit self, gap: Int) {
  at = @sorted.partition_point(each => each <= gap)
  @sorted.insert(at, gap)
  @sums.insert(at + 1, @sums[at])
  for edit sum in @sums[at + 1..] { sum += gap }
}

// Adds up how far each gap is from `point`.
fn Gaps.distance_from(self, point: Int) -> Int {
  below = @sorted.partition_point(each => each < point)
  above = @sorted.size - below
  (point * below - @sums[below]) + (@sums[@sorted.size] - @sums[below] - point * above)
}

// Two dates have the same sizes if as many had begun on each, so these are seldom worked out again.
type SizesInForce { begun: Int? = none, by_unit: Map<Text, Amount> = Map() }

fn SizesInForce.move_to(edit self, packs: [PackSize], date: Date) {
  begun = packs.count(pack => pack.valid_from <= date)
  if @begun == begun { return }
  @begun = begun
  @by_unit = Map()
  @by_unit[units.piece] = 1
  for pack in packs {
    if units.size_on(packs, pack.unit, date) is some(size) { @by_unit[pack.unit] = size }
  }
}
