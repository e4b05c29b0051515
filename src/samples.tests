// Short ways for tests to write an item's books.
import time { Date }
import ./ledger { Movement, Price }
import ./units { Amount }

pub fn january(day: time.Day) -> Date { Date { year: 2027, month: 1, day } }

pub fn issue(pieces: Amount) -> Movement {
  Movement {
    id: 0,
    kind: :issue,
    date: january(10),
    quantity: pieces,
    unit: "piece",
    pieces,
    total_paid: none,
  }
}

pub fn receipt(pieces: Amount, total_paid: Price) -> Movement {
  Movement { ..issue(pieces), kind: :receipt, total_paid }
}
