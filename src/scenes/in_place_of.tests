// Booking a movement in a cancelled entry's place.
import json
import keys
import server/scenarios { Reply }
import /src/main { server_keys }
import ./calls { Store, movement_body }
import ./replies { columns, conflict_of }
import ./setups { with_box_of }
import ./shelves { Few, with_twin_items }

with scenarios
with Keys, keys.KeyChecks = server_keys()

// Entry 2 was booked at 500.00 for 50.00, ahead of entry 3 and count 4, and entry 6 reverses it.
fn with_wrong_price_cancelled(scene: fn(Store)) {
  with_box_of(100, "2026-01-01", store => {
    _ = store.receive("2026-01-05", 10, "piece", 5)
    for paid in [500, 80] { _ = store.receive("2026-03-31", 10, "box", paid) }
    _ = store.count("2026-03-31", 2010)
    _ = store.issue("2026-04-01", 1010, "piece")
    expect store.cancel(2).int_at("reversal_id") == 6
    scene(store)
  })
}

test "a receipt that's booked in a cancelled one's place comes before that day's later entries" {
  with_wrong_price_cancelled(store => {
    booked = store.receive("2026-03-31", 10, "box", 50, in_place_of: 2)
    expect booked.status() == 201 and booked.int_at("in_place_of") == 2
    expect store.gaps() == ["0"] and store.proposals(4) == []
    expect store.stock() == `{"pieces":1000,"value":80.00}`

    listed = store.clerk.get("/items/1/movements")
    expect columns(listed, ["id", "role"])
      == ["1 original", "2 original", "6 reversal", "7 original", "3 original", "5 original"]
    expect listed.json_at("items.3") == booked.body and listed.body.count("in_place_of") == 1
  })
}

test "without in_place_of, that receipt comes last on its date" {
  with_wrong_price_cancelled(store => {
    expect not store.receive("2026-03-31", 10, "box", 50).contains("in_place_of")
    expect store.gaps() == ["1000"] and store.stock() == `{"pieces":1000,"value":50.00}`
  })
}

test "only a cancelled entry of that item and date gives up its place, and to one of eight" {
  with_wrong_price_cancelled(store => {
    expect store.receive("2026-03-31", 10, "box", 50, in_place_of: 2).int_at("id") == 7
    other = store.add_item("M8")
    foreign = other.issue("2026-03-31", 1, "piece").int_at("id")
    expect other.cancel(foreign).status() == 201
    for id in [2, 6, 3, foreign, 4, 7, 0, -1, Int.max_value()] {
      expect conflict_of(store.receive("2026-03-31", 10, "box", 50, in_place_of: id))
        == "not_replaceable"
    }

    expect store.cancel(7).status() == 201
    for (date, id) in [("2026-03-30", 7), ("2026-04-01", 7), ("2026-03-31", 2)] {
      expect conflict_of(store.receive(date, 10, "box", 55, in_place_of: id)) == "not_replaceable"
    }

    (booked, _) = store.race_of_eight(:clerk, "not_replaceable", racer => {
      racer.receive("2026-03-31", 10, "box", 55, in_place_of: 7)
    })

    expect booked.status() == 201
    expect store.gaps() == ["0"] and store.stock() == `{"pieces":1000,"value":80.00}`
  })
}

test "a place in closed books is only taken once they're reopened" {
  with_box_of(100, "2026-01-01", store => {
    _ = store.receive("2026-03-31", 10, "box", 500)
    _ = store.count("2026-03-31", 1000)
    _ = store.cancel(1)
    expect store.write_off(2, 1000, value: 50).status() == 201
    expect conflict_of(store.receive("2026-03-31", 10, "box", 50, in_place_of: 1)) == "books_closed"

    // A place that comes after the count, on its own date, is open.
    late = store.issue("2026-03-31", 1, "piece").int_at("id")
    _ = store.cancel(late)
    _ = store.cancel(store.receive("2026-03-31", 10, "box", 1, in_place_of: late).int_at("id"))

    expect store.undo(1).status() == 200
    expect store.receive("2026-03-31", 10, "box", 50, in_place_of: 1).status() == 201
    expect store.gaps() == ["0"] and store.stock() == `{"pieces":1000,"value":50.00}`
  })
}

test "a correction that was wrongly approved is mended by booking its entry anew" {
  with_box_of(100, "2026-01-01", store => {
    for paid in [60, 1] { _ = store.receive("2026-01-05", 12, "piece", paid) }
    _ = store.count("2026-01-05", 1212)
    expect store.warning(3, 1188, 1)
      == "Reading entry 2 in the unit box would close that gap exactly."
    wrong = store.correct(3, 2, "box", 1200).int_at("replacement_id")

    expect store.cancel(wrong).status() == 201
    _ = store.receive("2026-01-05", 12, "piece", 1, in_place_of: wrong)
    expect store.gaps() == ["1188"]
    expect store.correct(3, 1, "box", 1200).int_at("gap_after") == 0
  })
}

test "a place is handed down through a cancellation, a correction and a resize" {
  with_box_of(100, "2026-01-01", store => {
    _ = store.receive("2026-03-31", 12, "piece", 600)
    _ = store.count("2026-03-31", 1440)
    expect store.cancel(1).status() == 201
    anew = store.receive("2026-03-31", 12, "piece", 60, in_place_of: 1).int_at("id")
    expect store.correct(2, anew, "box", 1200).int_at("gap_after") == 240
    expect store.resize("box", 120, "2026-01-01").int_at("rebooked") == 1
    expect store.gaps() == ["0"] and store.stock() == `{"pieces":1440,"value":60.00}`

    listed = store.clerk.get("/items/1/movements")
    expect columns(listed, ["change"]) == ["12", "-12", "12", "-12", "1200", "-1200", "1440"]
    expect columns(listed, ["place"]) == List.filled(7, "1")
    expect listed.int_at("items.2.in_place_of") == 1 and listed.body.count("in_place_of") == 1
  })
}

test "two mistakes that block each other's correction are mended by booking one anew" {
  with_box_of(100, "2026-01-01", store => {
    _ = store.receive("2026-01-05", 12, "piece", 60)
    _ = store.issue("2026-02-01", 10, "piece")
    _ = store.count("2026-03-31", 200)
    expect store.proposals(3) == []
    expect conflict_of(store.correct(3, 1, "box", 1200)) == "gap_not_shrunk"
    expect conflict_of(store.correct(3, 2, "box", 1000)) == "gap_not_shrunk"
    shown = store.write_off(3, 198, value: 9.90, preview: true)
    expect shown.json_at("after.stock.value") == "19.90"

    expect store.cancel(1).status() == 201
    expect store.receive("2026-01-05", 12, "box", 60, in_place_of: 1).status() == 201
    expect store.correct(3, 2, "box", 1000).status() == 201
    expect store.gaps() == ["0"] and store.stock() == `{"pieces":200,"value":10.00}`
  })
}

// There are just two dates, so that most entries share theirs with others and with counts.
data Line { is_next_day: Bool, what: Booking }
data Typed { quantity: Few, is_in_boxes: Bool, total_paid: Few? }
type Booking = moved(Typed) | counted(Few)

fn date_of(is_next_day: Bool) -> Str {
  if is_next_day { "2026-01-02" } else { "2026-01-01" }
}

fn Typed.body(self, date: Str) -> json.Writer {
  kind = if @total_paid is none { "issue" } else { "receipt" }
  movement_body(kind, date, @quantity, if @is_in_boxes { "box" } else { "piece" })
    .put("total_paid", @total_paid)
}

fn Line.enter(self, store: Store) -> Reply {
  date = date_of(@is_next_day)
  match @what {
    :counted(boxes) => store.count(date, 10 * boxes)
    :moved(typed) => store.book(typed.body(date))
  }
}

// Item 1 gets the entry wrong twice over, and item 2 has it right from the start.
test "an entry that's booked in another's place gives the books that it would have at first" (
  earlier: [Line; 3],
  later: [Line; 4],
  attempts: [Typed; 3],
  is_next_day: Bool,
) {
  set_time_limit(5m)
  with_twin_items((store, right) => {
    lines = [attempts[0], attempts[2]].map(typed => {
      earlier[..] + [Line { is_next_day, what: :moved(typed) }] + later[..]
    })

    items = [store, right]
    ids = List.filled_by(2, at => lines[at].map(line => line.enter(items[at]).int_at("id")))

    var standing = ids[0][earlier.size]
    for attempt in attempts[1..] {
      expect store.cancel(standing).status() == 201
      standing = store.book(attempt.body(date_of(is_next_day)), in_place_of: standing).int_at("id")
    }

    expect store.books() == right.books()
    for at, line in lines[0] {
      if line.what is :counted(_) {
        expect store.proposals(ids[0][at]) == store.proposals(ids[1][at])
      }
    }
  })
}
