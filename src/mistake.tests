import ./samples { counted, in_boxes, issue, january, numbered, receipt, screws }

// Looks for a mistake behind a count that comes after them all.
fn behind_count(pieces: ledger.Counted, movements: [Movement], sizes: [PackSize] = []) -> Mistake? {
  count = counted(pieces, after: movements.size)
  books = screws(numbered(movements), [count])
  find(Ledger { ..books, packs: books.packs + sizes }, count)
}

fn misread(movement_id: Int, meant: Str) -> Mistake {
  Mistake { movement_id, fault: :wrong_unit(meant) }
}

test "of several entries that would explain the gap, the last is named" {
  expect behind_count(502, [receipt(2, 1), in_boxes(issue(2)), receipt(502, 1)])
    == misread(2, "piece")
}

test "an entry is read by the sizes that were in force on its date" {
  sizes: List<PackSize> = [
    PackSize { unit: "box", pieces: 50, valid_from: january(10) },
    PackSize { unit: "bag", pieces: 10, valid_from: january(11) },
  ]
  expect [100, 200, 20].map(pieces => behind_count(pieces, [receipt(2, 1)], sizes))
    == [misread(1, "box"), none, none]
}

test "a reading of over a billion pieces explains a gap too" {
  expect behind_count(1_000_000_100, [receipt(10_000_001, 1)]) == misread(1, "box")
}

test "the last entry that fits is named, whether it's a duplicate or in the wrong unit" {
  (twin, boxed) = (receipt(198, 1), in_boxes(receipt(2, 1)))
  expect behind_count(398, [twin, twin, boxed]) == misread(3, "piece")
  expect behind_count(398, [twin, boxed, twin]) == Mistake { movement_id: 3, fault: :duplicate }
}

test "entries that differ in their kind, date, quantity, unit or price aren't duplicates" {
  entry = receipt(100, 1)
  other = each(
    issue(100),
    Movement { ..entry, date: january(9) },
    receipt(101, 1),
    Movement { ..entry, unit: "each" },
    in_boxes(receipt(1, 1)),
    receipt(100, 1.01),
  )
  expect behind_count(1000 + other.change(), [receipt(1000, 1), other, entry]) is none
}
