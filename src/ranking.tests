import ./samples { counted, in_boxes, issue, receipt, screws }

// Explains the last count, with each movement's position as its id.
fn explain(movements: [Movement], counts: [Count]) -> List<Ranked> {
  numbered = List.filled_by(movements.size, at => Movement { ..movements[at], id: at })
  best_explanations(screws(numbered, counts), counts[counts.size - 1])
}

fn suspects(ranked: [Ranked]) -> List<Int> { ranked.map(each => each.proposal.movement.id) }

test "a reading that fits in every way scores 100" {
  ranked = explain([in_boxes(receipt(12, 60)), receipt(12, 60)], [counted(2400, after: 2)])
  expect suspects(ranked) == [1]
  expect ranked[0].score == Score { gap: 30, all_counts: 30, price: 25, quantity: 15 }
}

test "the reading that closes more of the gap comes first" {
  ranked = explain([receipt(12, 0), receipt(11, 0)], [counted(1211, after: 2)])
  expect suspects(ranked) == [0, 1]
  expect ranked[1].score.gap == 27.50 and ranked[1].score.price == 0
}

test "the price tells apart two receipts of twelve" {
  usual: List<Movement> = [receipt(1000, 50), receipt(1000, 50), receipt(1000, 50)]
  ranked = explain(usual + [receipt(12, 60), receipt(12, 0.60)], [counted(4212, after: 5)])
  expect suspects(ranked) == [3, 4]
  expect ranked[0].score.price == 25 and ranked[1].score.price == -25
}

test "the usual quantity tells an issue that's too large from a receipt that's too small" {
  books = [receipt(900, 0), in_boxes(issue(5)), issue(4), issue(6)]
  ranked =
    explain(books + [receipt(5, 0), receipt(20, 0), receipt(20, 0)], [counted(930, after: 7)])
  expect suspects(ranked) == [1, 4]
  expect ranked[0].score.quantity > 0 and ranked[1].score.quantity < 0
}

test "of two like entries, the one that also explains an earlier count comes first" {
  twins = [receipt(12, 60), receipt(12, 60)]
  expect suspects(explain(twins, [counted(1200, after: 1), counted(1212, after: 2)])) == [0, 1]
  expect suspects(explain(twins, [counted(12, after: 1), counted(1212, after: 2)])) == [1]
}

test "only the best ten are kept, and ties go to the latest" {
  ranked = explain(List.filled(12, receipt(1, 5)), [counted(111, after: 12)])
  expect suspects(ranked) == [11, 10, 9, 8, 7, 6, 5, 4, 3, 2]
}

test "the usual price is that of the receipts nearby" {
  history = List.filled(50, receipt(100, 1)) + List.filled(10, receipt(100, 400))
  ranked = explain(history + [receipt(1, 400)], [counted(6100, after: 61)])
  expect ranked[0].usual == Usual { price_per_piece: 4, pieces: 100 }
}

test "with no history, only the gap scores" {
  ranked = explain([receipt(12, 60)], [counted(1200, after: 1)])
  expect ranked[0].score.total() == 60
  expect ranked[0].usual == Usual { price_per_piece: none, pieces: none }
}

expect explain([receipt(12, 60)], [counted(12, after: 1)]).is_empty()
expect explain([], [counted(12, after: 0)]).is_empty()

test "any amounts and prices can be scored" (
  receipts: List<(Amount, ledger.Price)>,
  pieces: ledger.Counted,
) {
  movements = receipts.map(((amount, paid)) => receipt(amount, paid))
  totals =
    explain(movements, [counted(pieces, after: movements.size)]).map(each => each.score.total())
  expect totals.reversed().is_sorted() and totals.all(total => -40 <= total <= 100)
}
