import ./ledger { Stock }
import ./samples { as_write_off, counted, in_boxes, issue, january, receipt, screws }

fn box(pieces: Amount, from: time.Day = 1) -> PackSize {
  PackSize { unit: "box", pieces, valid_from: january(from) }
}

test "a receipt and an issue are rebooked together, though neither could be alone" {
  books = screws([in_boxes(receipt(10, 50)), in_boxes(issue(8))], [counted(20, after: 2)])
  found = judge(books, box(10))
  expect found.pieces_before == 100 and found.rebooked_ids.size == 2
  expect found.before
    == Summary { total_gap: 180, disagreeing_counts: 1, stock: Stock { pieces: 200, value: 10 } }
  expect found.after
    == Summary { total_gap: 0, disagreeing_counts: 0, stock: Stock { pieces: 20, value: 10 } }
}

// Each movement's id is its day.
fn one_box_on(day: time.Day) -> Movement {
  Movement { ..in_boxes(receipt(1, 1)), id: day, date: january(day) }
}

test "a resize covers its own unit, from its first day until that unit's next size" {
  bag = PackSize { ..box(100, from: 15), unit: "bag" }
  books = Ledger {
    packs: [box(100, from: 25), bag, box(100), box(100, from: 20)],  // Out of order on purpose.
    movements: [9, 10, 19, 20].map(day => one_box_on(day))
      + [Movement { ..one_box_on(26), unit: "bag" }],
    counts: [],
  }

  expect judge(books, box(50, from: 10)).rebooked_ids == [10, 19]
  expect judge(books, box(50, from: 20)).rebooked_ids == [20]
  expect judge(books, box(50, from: 21)).rebooked_ids == []
  expect judge(books, PackSize { ..bag, pieces: 50 }).rebooked_ids == [26]
  expect judge(books, PackSize { ..box(50, from: 14), unit: "bag" }) fails :no_pack_size
}

test "a resize may begin in closed books, as long as it rebooks nothing there" {
  books = screws([one_box_on(5), as_write_off(issue(1)), one_box_on(10)], [])
  expect judge(books, box(50, from: 5)) fails :books_closed
  expect judge(books, box(50, from: 6)).rebooked_ids == [10]
}

test "the total gap may stay the same, but not grow" {
  books = screws([in_boxes(receipt(1, 1))], [counted(90, after: 1)])
  expect judge(books, box(80)).after.total_gap == 10
  expect judge(books, box(79)) fails :contradicts_counts
}

test "a balance may fall to zero but not below, and a negative one may only rise" {
  dips = screws([in_boxes(receipt(1, 1)), issue(60), receipt(900, 9)], [])
  expect judge(dips, box(60)).after.stock.pieces == 900
  expect judge(dips, box(59)) fails :negative_balance

  owing = screws([in_boxes(issue(1))], [])
  expect judge(owing, box(99)).after.stock.pieces == -99
  expect judge(owing, box(101)) fails :negative_balance
}

test "of several reasons to refuse, the first is given" {
  movements = List.filled(5_000, in_boxes(issue(2)))
  var books = screws(movements + [in_boxes(issue(2))], [counted(0, after: 1)])
  for n in 1..50 { books.packs.push(PackSize { ..box(1), unit: "bag-{n}" }) }
  huge = box(500_000_001, from: 2)

  expect judge(books, PackSize { ..huge, unit: "crate" }) fails :no_pack_size
  expect judge(books, box(100, from: 2)) fails :size_unchanged
  expect judge(books, huge) fails :over_quota
  expect judge(books, box(huge.pieces)) fails :too_many_entries  // It replaces one of the 50.
  _ = books.packs.pop()
  expect judge(books, huge) fails :too_many_entries
  expect judge(screws(movements, books.counts), huge) fails :too_many_pieces
  closed = screws(movements + [as_write_off(issue(1))], books.counts)
  expect judge(closed, huge) fails :too_many_pieces
  expect judge(closed, box(500_000_000)) fails :books_closed
  expect judge(screws(movements, books.counts), box(500_000_000)) fails :contradicts_counts
  expect judge(screws(movements, []), box(500_000_000)) fails :negative_balance
}
