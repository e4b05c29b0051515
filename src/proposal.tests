import ./ledger { Stock }
import ./samples { as_write_off, counted, in_boxes, issue, receipt, screws }

fn for_first_count(books: Ledger, at: Size, unit: Str) -> Proposal {
  propose(books, books.counts[0], at, unit)
}

test "twelve boxes that were typed as twelve screws" {
  books = screws([receipt(12, 60), issue(10)], [counted(1190, after: 2)])
  found = for_first_count(books, 0, "box")
  expect (found.gap_before, found.gap_after) == (1188, 0)
  expect (found.before.disagreeing_counts, found.after.disagreeing_counts) == (1, 0)
  expect found.before.stock == Stock { pieces: 2, value: 10 }
  expect found.after.stock == Stock { pieces: 1190, value: 59.50 }
  expect for_first_count(books, 0, "piece") fails :gap_not_shrunk
  expect for_first_count(books, 1, "box") fails :gap_not_shrunk
  expect for_first_count(books, 0, "crate") fails :no_pack_size
}

test "overshooting to a gap of the same size doesn't shrink it" {
  expect for_first_count(
    screws([receipt(2, 1)], [counted(101, after: 1)]),
    0,
    "box",
  ) fails :gap_not_shrunk
  expect for_first_count(screws([receipt(2, 1)], [counted(102, after: 1)]), 0, "box").gap_after
    == -98
}

test "a count that a recount contradicts explains nothing" {
  books = screws([receipt(12, 60)], [counted(1200, after: 1), counted(12, after: 1)])
  expect for_first_count(books, 0, "box") fails :contradicts_counts
}

test "a balance may fall to zero but not below, even for a while after the count" {
  fits = [in_boxes(receipt(5, 1)), issue(5), receipt(900, 9)]
  expect for_first_count(screws(fits, [counted(5, after: 1)]), 0, "piece").gap_after == 0
  dips = [in_boxes(receipt(5, 1)), issue(6), receipt(900, 9)]
  expect for_first_count(screws(dips, [counted(5, after: 1)]), 0, "piece") fails :negative_balance
}

test "a balance that's already negative may rise, but not fall" {
  rises = screws([receipt(2, 1), receipt(3, 1), issue(450)], [counted(50, after: 3)])
  expect for_first_count(rises, 1, "box").after.stock.pieces == -148
  falls = screws([issue(1), receipt(500, 5)], [counted(400, after: 2)])
  expect for_first_count(falls, 0, "box") fails :negative_balance
}

test "a write-off closes the movements before it, and no others" {
  books =
    screws([receipt(12, 60), as_write_off(issue(2)), receipt(12, 60)], [counted(1210, after: 3)])
  for at in [0, 1] { expect for_first_count(books, at, "box") fails :books_closed }
  expect for_first_count(books, 0, "piece") fails :books_closed
  expect for_first_count(books, 0, "crate") fails :no_pack_size
  expect for_first_count(books, 2, "box").gap_after == 0
}
