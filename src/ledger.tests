import ./samples { issue, receipt }

test "what's left is valued at the prices of the latest receipts" {
  receipts: List<Movement> = [receipt(100, 10), receipt(100, 30)]
  expect stock_after(receipts) == Stock { pieces: 200, value: 40 }
  expect stock_after(receipts + [issue(50)]) == Stock { pieces: 150, value: 35 }
  expect stock_after(receipts + [issue(150)]) == Stock { pieces: 50, value: 15 }
  expect stock_after(receipts + [issue(250)]) == Stock { pieces: -50, value: 0 }
}

expect stock_after([]) == Stock { pieces: 0, value: 0 }
expect stock_after([receipt(3, 1), issue(1)]).value == 0.67

type Few = Int where 1 <= it <= 20
type Step = receive(pieces: Few, cents_each: Few) | hand_out(pieces: Few)

test "the value agrees with a queue of single pieces" (steps: List<Step>) {
  var movements = List<Movement>(), costs = List<Int>(), issued = 0
  for step in steps {
    match step {
      :receive(pieces, cents_each) => {
        movements.push(receipt(pieces, Money.units(pieces * cents_each)))
        costs.grow_by(pieces, cents_each)
      }
      :hand_out(pieces) => {
        movements.push(issue(pieces))
        issued += pieces
      }
    }
  }

  left = costs.last_items(max(costs.size - issued, 0))
  expect stock_after(movements)
    == Stock { pieces: costs.size - issued, value: Money.units(left.sum()) }
}
