import ./ledger { Counted, Price, Stock }
import ./samples { as_write_off, counted, issue, numbered, receipt, screws }
import ./units { Amount }

fn books_of(movements: [Movement], counts: [Count] = []) -> Ledger {
  screws(numbered(movements), counts)
}

test "cancelling a duplicate mends the money as well as the pieces" {
  books =
    books_of([receipt(1000, 50), receipt(1000, 80), receipt(1000, 80)], [counted(2000, after: 3)])
  found = judge(books, each(2, 3))
  expect found.before
    == Summary { total_gap: 1000, disagreeing_counts: 1, stock: Stock { pieces: 3000, value: 210 } }
  expect found.after
    == Summary { total_gap: 0, disagreeing_counts: 0, stock: Stock { pieces: 2000, value: 130 } }
}

test "what was issued from a cancelled receipt comes from the next one" {
  books = books_of([receipt(100, 10), receipt(100, 30), issue(50)])
  expect judge(books, 1).after.stock == Stock { pieces: 50, value: 15 }
  expect judge(books, 3).after.stock == Stock { pieces: 200, value: 40 }
}

test "it may widen a gap, and take a balance below zero" {
  books = books_of([receipt(1000, 500), issue(300)], [counted(700, after: 2)])
  expect judge(books, 1).after
    == Summary { total_gap: 1000, disagreeing_counts: 1, stock: Stock { pieces: -300, value: 0 } }
}

test "only a movement that stands in open books can be cancelled" {
  books = books_of([receipt(100, 10), as_write_off(issue(10)), as_write_off(issue(5)), issue(1)])
  expect judge(books, 1) fails :books_closed
  for id in [2, 3] { expect judge(books, id) fails :is_write_off }
  expect judge(books, 4).after.stock.pieces == 85
  expect judge(books, 5) fails :not_standing
  expect judge(books_of([]), 1) fails :not_standing
}

type Event = received(Amount, Price) | issued(Amount) | found(Counted)

fn kept(events: [Event]) -> Ledger {
  var movements = List<Movement>(), counts = List<Count>()
  for event in events {
    match event {
      :received(pieces, paid) => movements.push(receipt(pieces, paid))
      :issued(pieces) => movements.push(issue(pieces))
      :found(pieces) => counts.push(counted(pieces, after: movements.size))
    }
  }

  books_of(movements, counts)
}

test "the books are left as if the movement had never been booked" (
  earlier: List<Event>,
  later: List<Event>,
  pieces: Amount,
  paid: Price?,
) {
  stray: Event = if paid is some(price) { :received(pieces, price) } else { :issued(pieces) }
  found = judge(kept(earlier + [stray] + later), kept(earlier).movements.size + 1)
  without = kept(earlier + later)
  expect found.after == summary(without.movements, without.counts)
}
