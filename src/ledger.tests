import ./samples { issue, receipt }

test "what's left is valued at the prices of the latest receipts" {
  receipts: List<Movement> = [receipt(100, 10), receipt(100, 30)]
  expect stock_after(receipts) == Stock { pieces: 200, value: 40 }
  expect stock_after(receipts + [issue(50)]) == Stock { pieces: 150, value: 35 }
  expect stock_after(receipts + [issue(150)]) == Stock { pieces: 50, value: 15 }
  expect stock_after(receipts + [issue(250)]) == Stock { pieces: -50, value: 0 }
}

expect stock_after([]) == Stock { pieces: 0, value: 0 }
expect stock_after([receipt(3, 1), issue(1)]).value == 0.67

test "a receipt's share is rounded half to even, and the total isn't" {
  // Rounding the totals, 1.515 and 1.525, would give 1.52 both times.
  expect stock_after([receipt(2, 1.01), receipt(1, 1.01), issue(1)]).value == 1.51
  expect stock_after([receipt(2, 1.03), receipt(1, 1.01), issue(1)]).value == 1.53
}

type Few = Int where 1 <= it <= 20
type Step = receive(pieces: Few, cents_each: Few) | hand_out(pieces: Few)

test "the value agrees with a queue of single pieces" (steps: List<Step>) {
  var movements = List<Movement>(), costs = List<Int>(), issued = 0
  for step in steps {
    match step {
      :receive(pieces, cents_each) => {
        movements.push(receipt(pieces, Money.units(pieces * cents_each)))
        costs.grow_by(pieces, cents_each)
      }
      :hand_out(pieces) => {
        movements.push(issue(pieces))
        issued += pieces
      }
    }
  }

  left = costs.last_items(max(costs.size - issued, 0))
  expect stock_after(movements)
    == Stock { pieces: costs.size - issued, value: Money.units(left.sum()) }
}
