import ./ledger { Movement }
import ./proposal
import ./samples { as_write_off, counted, issue, january, receipt }

type Unit = piece | pair | box
type Few = Int where 1 <= it <= 6
type Miscount = Int where -3 <= it <= 3

// A clerk moves some stock in one unit, and types that or another.
type Step =
  | receive(quantity: Few, meant: Unit, typed: Unit)
  | hand_out(quantity: Few, meant: Unit, typed: Unit)
  | count_shelf(Miscount)
  | write_off_loss(Few)
  | next_day

const history: List<PackSize> = [
  PackSize { unit: "box", pieces: 3, valid_from: january(3) },
  PackSize { unit: "pair", pieces: 2, valid_from: january(2) },
  PackSize { unit: "box", pieces: 5, valid_from: january(1) },
]

table size_of(unit: Unit, day: time.Day) -> Few? {
  :piece | _     => 1
  :pair  | 1     => none
  :pair  | _     => 2
  :box   | 1..=2 => 5
  :box   | _     => 3
}

fn books_after(steps: [Step]) -> Ledger {
  var movements = List<Movement>(), counts = List<Count>(), shelf = 0, day: time.Day = 1
  for step in steps {
    match step {
      :receive(quantity, meant, typed) | :hand_out(quantity, meant, typed) => {
        pieces = quantity * (size_of(typed, day) else continue)
        entry = if step is :receive(_, _, _) { receipt(pieces, 1) } else { issue(pieces) }
        shelf += entry.kind.signed(quantity * (size_of(meant, day) else continue))
        movements.push(Movement { ..entry, quantity, unit: typed.name, date: january(day) })
      }
      :count_shelf(error) => counts.push(counted(max(shelf + error, 0), after: movements.size))
      :write_off_loss(pieces) => {
        shelf -= pieces
        movements.push(as_write_off(Movement { ..issue(pieces), date: january(day) }))
      }
      :next_day => day = min(day + 1, 31)
    }
  }

  Ledger { packs: history, movements, counts }
}

test "the search finds just what the rule accepts, with the same gaps" (steps: List<Step>) {
  compare_with_rule(steps)
}

test "they agree where a later balance would fall to about zero" {
  compare_with_rule([
    :receive(3, :piece, :box),
    :count_shelf(0),
    :hand_out(each(2, 3, 4), :piece, :piece),
  ])
}

test "a unit that would give too many pieces doesn't hide the others" {
  books = Ledger {
    packs: history,
    movements: [receipt(500_000_000, 1)],
    counts: [counted(1_500_000_000, after: 1)],
  }

  var found = List<Text>()
  each_suspect(books, books.counts[0], (_, readings) => {
    for reading in readings { found.push(reading.unit) }
  })

  expect found == ["pair"]
}

fn compare_with_rule(steps: [Step]) {
  books = books_after(steps)
  for count in books.counts {
    var found = Map<(Int, Text), Reading>(), accepted = Map<(Int, Text), Reading>()
    each_suspect(books, count, (at, readings) => {
      for reading in readings { found[(at, reading.unit)] = reading }
    })

    for at in 0..books.movements.size {
      for unit in Unit.all {
        good = proposal.propose(books, count, at, unit.name) catch _ { continue }
        accepted[(at, copy unit.name)] = Reading {
          unit: unit.name,
          pieces: good.conversion.pieces,
          gap_closed: share_closed(good.gap_before.abs(), good.gap_after.abs()),
          total_gap_closed: share_closed(good.before.total_gap, good.after.total_gap),
        }
      }
    }

    expect found == accepted
  }
}

fn share_closed(before: Int, after: Int) -> F64 { F64(before - after) / F64(before) }
