// Short ways for tests to write an item's books.
import time { Date }
import ./ledger { Count, Counted, Ledger, Movement, Price }
import ./units { Amount, PackSize }

pub fn january(day: time.Day) -> Date { Date { year: 2027, month: 1, day } }

pub fn issue(pieces: Amount) -> Movement {
  Movement {
    id: 0,
    kind: :issue,
    date: january(10),
    quantity: pieces,
    unit: "piece",
    pieces,
    total_paid: none,
  }
}

pub fn receipt(pieces: Amount, total_paid: Price) -> Movement {
  Movement { ..issue(pieces), kind: :receipt, total_paid }
}

pub fn in_boxes(movement: Movement) -> Movement {
  Movement { ..movement, unit: "box", pieces: movement.quantity * 100 }
}

pub fn as_write_off(movement: Movement, count_id: Int = 0) -> Movement {
  Movement { ..movement, written_off_at: count_id }
}

// Gives the movements ids from `first` on, in the order that they come.
pub fn numbered(movements: [Movement], first: Int = 1) -> List<Movement> {
  List.filled_by(movements.size, at => Movement { ..movements[at], id: first + at })
}

pub fn counted(pieces: Counted, after: Size) -> Count {
  Count { id: 0, date: january(10), pieces, position: after }
}

// The books of an item that comes in boxes of 100.
pub fn screws(movements: [Movement], counts: [Count]) -> Ledger {
  Ledger {
    packs: [PackSize { unit: "box", pieces: 100, valid_from: january(1) }],
    movements,
    counts,
  }
}
