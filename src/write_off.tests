import random
import ./ledger { Stock }
import ./samples { as_write_off, counted, in_boxes, issue, january, receipt, screws }

fn loss(gap: Gap) -> Request { Request { gap, value: none, anyway: false } }

fn surplus(gap: Gap, value: Price) -> Request { Request { gap, value, anyway: false } }

// Numbers the counts from 1, in the order that they're given.
fn books_of(movements: [Movement], counts: [Count]) -> Ledger {
  screws(movements, List.filled_by(counts.size, at => Count { ..counts[at], id: at + 1 }))
}

fn at_count(books: Ledger, id: Int, request: Request) -> WriteOff {
  judge(books, books.counts[id - 1], request)
}

test "a shortfall leaves like an issue, from the oldest receipt" {
  books = books_of([receipt(100, 10), receipt(100, 30)], [counted(140, after: 2)])
  found = at_count(books, 1, loss(-60))
  expect found.before
    == Summary { total_gap: 60, disagreeing_counts: 1, stock: Stock { pieces: 200, value: 40 } }
  expect found.after
    == Summary { total_gap: 0, disagreeing_counts: 0, stock: Stock { pieces: 140, value: 34 } }
}

test "a surplus comes in like a receipt, at its count's place in the queue" {
  books = books_of([receipt(100, 10), receipt(100, 30), issue(150)], [counted(200, after: 1)])
  expect at_count(books, 1, surplus(100, 50)).after.stock == Stock { pieces: 150, value: 55 }
}

test "it may widen a later gap, and take a later balance below zero" {
  books = books_of([receipt(100, 10), issue(90)], [counted(60, after: 1), counted(10, after: 2)])
  expect at_count(books, 1, loss(-40)).after
    == Summary { total_gap: 40, disagreeing_counts: 1, stock: Stock { pieces: -30, value: 0 } }
}

test "of counts with no movement between them, it changes this one's gap and the later ones'" {
  late = Count { ..counted(99, after: 1), date: january(9) }  // Entered last, but taken first.
  books = books_of(
    [receipt(100, 10)],
    [counted(80, after: 1), counted(90, after: 1), counted(95, after: 1), late],
  )
  expect at_count(books, 2, loss(-10)).after.total_gap == 20 + 0 + 5 + 1
}

test "a write-off closes its own count and the earlier ones, but not the very next" {
  books = books_of(
    [receipt(100, 10), as_write_off(issue(10), count_id: 2)],
    [counted(80, after: 1), counted(90, after: 2), counted(85, after: 2)],
  )
  for id in [1, 2] { expect at_count(books, id, loss(-20)) fails :books_closed }
  expect at_count(books, 3, loss(-20)) fails :gap_changed
  expect at_count(books, 3, loss(-5)).after.stock.pieces == 85
}

test "only a reading that closes the gap exactly explains it, and anyway overrides just that" {
  books = books_of([receipt(12, 60)], [counted(1200, after: 1)])
  expect at_count(books, 1, surplus(1188, 1)) fails :explained(_)
  expect at_count(books, 1, surplus(1187, 1)) fails :gap_changed
  expect at_count(books, 1, Request { ..surplus(1187, 1), anyway: true }) fails :gap_changed
  expect at_count(books, 1, Request { ..surplus(1188, 1), anyway: true }).after.total_gap == 0

  nearly = books_of([receipt(12, 60)], [counted(1199, after: 1)])
  expect at_count(nearly, 1, surplus(1187, 1)).after.total_gap == 0
}

test "a wrong unit explains a gap even if its correction would be refused, unless it's closed" {
  (movements, recounts) = each<(List<Movement>, List<Count>)>(
    ([in_boxes(receipt(5, 1)), issue(6)], []),
    ([in_boxes(receipt(5, 1))], [counted(500, after: 1)]),
  )
  books = books_of(movements, [counted(5, after: 1)] + recounts)
  expect at_count(books, 1, loss(-495)) fails :explained(_)

  closed = books_of([receipt(12, 60), as_write_off(issue(2))], [counted(1198, after: 2)])
  expect at_count(closed, 1, surplus(1188, 1)).after.total_gap == 0
}

// Quantities are small, so that many gaps are just one entry's mistake.
fn careless_books(seed: u64) -> Ledger {
  var rng = random.new(seed), movements = List<Movement>(), counts = List<Count>(), shelf = 0
  for _ in 0..12 {
    quantity = 1 + rng.below(3)
    entry = if rng.below(3) == 0 { issue(quantity) } else { receipt(quantity, 1) }
    is_boxed = rng.below(2) == 0
    shelf += if is_boxed { in_boxes(entry).change() } else { entry.change() }
    movements.push(if is_boxed != (rng.below(5) == 0) { in_boxes(entry) } else { entry })
    if rng.below(8) == 0 { movements.push(copy movements[movements.size - 1]) }
    if rng.below(3) == 0 { counts.push(counted(max(shelf, 0), after: movements.size)) }
  }

  books_of(movements, counts)
}

fn has_exact_mistake(books: Ledger, count: Count) -> Bool {
  for at, movement in books.movements {
    for size in [1, 100] {
      var corrected = copy books.movements
      corrected[at].pieces = movement.quantity * size
      if count.gap(ledger.balances(corrected)) == 0 { return true }
    }

    others = books.movements[..at] + books.movements[at + 1..]
    if at < count.position and others.has(movement) {
      if count.pieces == ledger.balances(others)[count.position - 1] { return true }
    }
  }

  false
}

test "a gap is explained just if one wrong unit or one duplicate would close it" (seed: u64) {
  books = careless_books(seed)
  for count in books.counts {
    gap = Gap.of(count.gap(ledger.balances(books.movements))) else continue
    request = if gap > 0 { surplus(gap, 1) } else { loss(gap) }
    if has_exact_mistake(books, count) {
      expect judge(books, count, request) fails :explained(_)
    } else {
      expect judge(books, count, request).count == count
    }
  }
}

test "those books often have a gap that's explained" {
  samples = List.filled_by(50, seed => careless_books(u64(seed)))
  expect samples.count(
    books => books.counts.any(
      count => count.gap(ledger.balances(books.movements)) != 0 and has_exact_mistake(books, count)
    )
  ) >= 10
}

test "only the latest write-off can be undone, and it's valued on the books as they are now" {
  movements = [receipt(100, 10), as_write_off(receipt(5, 1)), as_write_off(issue(10)), issue(92)]
  expect undo(movements, 1) is none
  expect undo(movements[..3], 2)?.value_change == 1.00
  expect undo(movements, 2)?.value_change == 1.20
}

test "a loss never adds value, a surplus never takes any, and an undo gives it back" (seed: u64) {
  books = careless_books(seed)
  for count in books.counts {
    gap = Gap.of(count.gap(ledger.balances(books.movements))) else continue
    request = if gap > 0 { surplus(gap, Money.units(Int(seed % 500))) } else { loss(gap) }
    found = judge(books, count, Request { ..request, anyway: true })
    change = found.after.stock.value - found.before.stock.value
    expect if gap > 0 { change >= 0 } else { change <= 0 }

    var booked = copy books.movements
    booked.insert(count.position, found.entry)
    expect undo(booked, count.position)?.value_change == -change
  }
}
