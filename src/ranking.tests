import random
import ./samples { as_write_off, counted, in_boxes, issue, numbered, receipt, screws }

// Explains the last count, with each movement's position as its id.
fn explain(movements: [Movement], counts: [Count]) -> List<Ranked> {
  best_proposals(screws(numbered(movements, first: 0), counts), counts[counts.size - 1])
}

fn suspects(ranked: [Ranked]) -> List<Int> { ranked.map(each => each.proposal.movement.id) }

test "a reading that fits in every way scores 100" {
  ranked = explain([in_boxes(receipt(12, 60)), receipt(12, 60)], [counted(2400, after: 2)])
  expect suspects(ranked) == [1]
  expect ranked[0].score == Score { gap: 30, all_counts: 30, price: 25, quantity: 15 }
}

test "the reading that closes more of the gap comes first" {
  ranked = explain([receipt(12, 0), receipt(11, 0)], [counted(1211, after: 2)])
  expect suspects(ranked) == [0, 1]
  expect ranked[1].score.gap == 27.50 and ranked[1].score.price == 0
}

test "the price tells apart two receipts of twelve" {
  usual: List<Movement> = [receipt(1000, 50), receipt(1000, 50), receipt(1000, 50)]
  ranked = explain(usual + [receipt(12, 60), receipt(12, 0.60)], [counted(4212, after: 5)])
  expect suspects(ranked) == [3, 4]
  expect ranked[0].score.price == 25 and ranked[1].score.price == -25
}

test "the usual quantity tells an issue that's too large from a receipt that's too small" {
  books = [receipt(900, 0), in_boxes(issue(5)), issue(4), issue(6)]
  ranked =
    explain(books + [receipt(5, 0), receipt(20, 0), receipt(20, 0)], [counted(930, after: 7)])
  expect suspects(ranked) == [1, 4]
  expect ranked[0].score.quantity > 0 and ranked[1].score.quantity < 0
}

test "of two like entries, the one that also explains an earlier count comes first" {
  twins = [receipt(12, 60), receipt(12, 60)]
  expect suspects(explain(twins, [counted(1200, after: 1), counted(1212, after: 2)])) == [0, 1]
  expect suspects(explain(twins, [counted(12, after: 1), counted(1212, after: 2)])) == [1]
}

test "only the best ten are kept, and ties go to the latest" {
  ranked = explain(List.filled(12, receipt(1, 5)), [counted(111, after: 12)])
  expect suspects(ranked) == [11, 10, 9, 8, 7, 6, 5, 4, 3, 2]
}

test "the usual price is that of the receipts nearby" {
  history = List.filled(50, receipt(100, 1)) + List.filled(10, receipt(100, 400))
  ranked = explain(history + [receipt(1, 400)], [counted(6100, after: 61)])
  expect ranked[0].usual == Usual { price_per_piece: 4, pieces: 100 }
}

test "what's usual comes from ten movements on each side" {
  // Nine neighbors would give 4, and eleven 9. Ten have both in the middle, and 6 is between them.
  nearest_first: List<Amount> = [4, 4, 4, 4, 4, 9, 9, 9, 9, 9, 9]
  others = nearest_first.map(pieces => receipt(pieces, 36))
  own: List<Movement> = [receipt(1, 1)]
  usual = Usual { price_per_piece: 6, pieces: 6 }
  expect Habits.new(own + others).around(0) == usual
  expect Habits.new(others.reversed() + own).around(11) == usual
}

test "a closed entry is evidence but no suspect, and a write-off is neither" {
  closed: List<Movement> = [receipt(12, 6)] + List.filled(10, as_write_off(receipt(1, 9)))
  ranked = explain(closed + [receipt(12, 60)], [counted(1222, after: 12)])
  expect suspects(ranked) == [11]
  expect ranked[0].usual == Usual { price_per_piece: 0.5, pieces: 12 }
}

test "with no history, only the gap scores" {
  ranked = explain([receipt(12, 60)], [counted(1200, after: 1)])
  expect ranked[0].score.total() == 60
  expect ranked[0].usual == Usual { price_per_piece: none, pieces: none }
}

expect explain([receipt(12, 60)], [counted(12, after: 1)]).is_empty()
expect explain([], [counted(12, after: 0)]).is_empty()

test "any amounts and prices can be scored" (
  receipts: List<(Amount, ledger.Price)>,
  pieces: ledger.Counted,
) {
  movements = receipts.map(((amount, paid)) => receipt(amount, paid))
  totals =
    explain(movements, [counted(pieces, after: movements.size)]).map(each => each.score.total())
  expect totals.reversed().is_sorted() and totals.all(total => -40 <= total <= 100)
}

// ## A slow model of the ranking, written from README.md

// Long enough to have over ten movements of each kind on both sides of one. A quarter of them are
// in the wrong unit, and some receipts are free. For even seeds, some early ones are write-offs.
fn careless_books(seed: u64) -> Ledger {
  var rng = random.new(seed), movements = List<Movement>(), counts = List<Count>(), shelf = 0
  for at in 0..60 {
    quantity = 1 + rng.below(9)
    is_boxed = rng.below(2) == 0
    pieces = if is_boxed { quantity * 100 } else { quantity }
    entry = if pieces <= shelf and rng.below(2) == 0 {
      issue(quantity)
    } else {
      receipt(quantity, ledger.Money.units(rng.below(5) * rng.below(5000)))
    }

    is_typed_in_boxes = is_boxed != (rng.below(4) == 0)
    typed = if is_typed_in_boxes { in_boxes(entry) } else { entry }
    is_write_off = seed % 2 == 0 and at < 30 and at % 7 == 0
    movements.push(if is_write_off { as_write_off(typed) } else { typed })
    shelf += typed.kind.signed(pieces)
    if at % 20 == 19 { counts.push(counted(shelf, after: at + 1)) }
  }

  screws(numbered(movements), counts)
}

fn is_evidence(movement: Movement) -> Bool { movement.written_off_at is none }

// The median of the first ten values on each side of `at`. Two in the middle are averaged by ratio.
fn model_usual(movements: [Movement], at: Size, value_of: fn(Movement) -> F64?) -> F64? {
  _ = try value_of(movements[at])
  earlier = movements[..at].reversed().filter(is_evidence).filter_map(value_of)
  later = movements[at + 1..].filter(is_evidence).filter_map(value_of)
  var values = (earlier.first_items(10) + later.first_items(10)).sorted_by(value => value)
  while values.size > 2 { values = copy values[1..values.size - 1] }
  ((try values.first()) * (try values.last())).sqrt()
}

fn model_price(movement: Movement) -> F64? {
  cents = (try movement.total_paid).units
  if cents == 0 { none } else { F64(cents) / 100 / F64(movement.pieces) }
}

fn moved_toward(usual: F64?, was: F64?, now: F64?) -> F64 {
  (some(target), some(from), some(to)) = (usual, was, now) else return 0
  (far, near) = ((from.ln() - target.ln()).abs(), (to.ln() - target.ln()).abs())
  (far - near) / (far + near)
}

fn model_points(most: F64, share: F64) -> Points {
  Points.from_float(most * share, :half_even) else panic("a share is between -1 and 1")
}

fn share_closed(before: Int, after: Int) -> F64 {
  F64(before.abs() - after.abs()) / F64(before.abs())
}

fn model_ranking(books: Ledger, count: Count) -> List<Ranked> {
  var all = List<Ranked>()
  for at, booked in books.movements {
    for unit in ["piece", "box"] {
      found = proposal.propose(books, count, at, unit) catch _ { continue }
      corrected = Movement { ..booked, pieces: found.conversion.pieces }
      usual = Usual {
        price_per_piece: model_usual(books.movements, at, model_price),
        pieces: model_usual(books.movements, at, other => {
          if other.kind == booked.kind { F64(other.pieces) } else { none }
        }),
      }

      by_price = moved_toward(usual.price_per_piece, model_price(booked), model_price(corrected))
      by_quantity = moved_toward(usual.pieces, F64(booked.pieces), F64(corrected.pieces))
      score = Score {
        gap: model_points(30, share_closed(found.gap_before, found.gap_after)),
        all_counts: model_points(30, share_closed(found.before.total_gap, found.after.total_gap)),
        price: model_points(25, by_price),
        quantity: model_points(15, by_quantity),
      }

      all.push(Ranked { proposal: found, score, usual })
    }
  }

  all.sort_by(each => (-each.score.total().units, -each.proposal.movement.id))
  copy all.first_items(10)
}

test "the ten best, and their scores, agree with a slow model" (seed: u64) {
  books = careless_books(seed)
  for count in books.counts {
    expect best_proposals(books, count) == model_ranking(books, count)
  }
}

test "the model's books have enough mistakes to fill the list" {
  books = careless_books(1)
  expect model_ranking(books, books.counts[2]).size == 10
}
