// Booking a movement in a cancelled entry's place.
import json
import keys
import tasks
import server/scenarios
import /src/main { server_keys }
import ./calls {
  Store, add_account, admin, approve, books_of, cancel, cancellation_of, movement, proposals_for,
  rebook, request_for, size_of, undo, write_off,
}
import ./replies { columns, conflict_of }
import ./setups { with_box_of }
import ./shelves { Few }

with scenarios
with Keys, keys.KeyChecks = server_keys()

// Entry 2 was booked at 500.00 for 50.00, ahead of entry 3 and count 4, and entry 6 reverses it.
fn with_wrong_price_cancelled(scene: fn(Store)) {
  with_box_of(100, "2026-01-01", store => {
    _ = store.receive("2026-01-05", 10, "piece", 5)
    for paid in [500, 80] { _ = store.receive("2026-03-31", 10, "box", paid) }
    _ = store.count("2026-03-31", 2010)
    _ = store.issue("2026-04-01", 1010, "piece")
    expect cancel(store.supervisor, 2).int_at("reversal_id") == 6
    scene(store)
  })
}

test "a receipt that's booked in a cancelled one's place comes before that day's later entries" {
  with_wrong_price_cancelled(store => {
    booked = rebook(store.clerk, "2026-03-31", 50, in_place_of: 2)
    expect booked.status() == 201 and booked.int_at("in_place_of") == 2
    expect store.gaps() == ["0"] and proposals_for(4) == []
    expect store.stock() == `{"pieces":1000,"value":80.00}`

    listed = store.clerk.get("/items/1/movements")
    expect columns(listed, ["id", "role"])
      == ["1 original", "2 original", "6 reversal", "7 original", "3 original", "5 original"]
    expect listed.json_at("items.3") == booked.body and listed.body.count("in_place_of") == 1
  })
}

test "without in_place_of, that receipt comes last on its date" {
  with_wrong_price_cancelled(store => {
    expect not rebook(store.clerk, "2026-03-31", 50, in_place_of: none).contains("in_place_of")
    expect store.gaps() == ["1000"] and store.stock() == `{"pieces":1000,"value":50.00}`
  })
}

test "only a cancelled entry of that item and date gives up its place, and to one of eight" {
  with_wrong_price_cancelled(store => {
    sue = store.supervisor
    expect rebook(store.clerk, "2026-03-31", 50, in_place_of: 2).int_at("id") == 7
    _ = sue.post("/items", `{"code":"M8","name":"M8 screw"}`)
    issue = movement("issue", "2026-03-31", 1, "piece").finish()
    foreign = sue.post("/items/2/movements", issue).int_at("id")
    expect sue.post("/items/2/cancellations", cancellation_of(foreign).finish()).status() == 201
    for id in [2, 6, 3, foreign, 4, 7, 0, -1, Int.max_value()] {
      expect conflict_of(rebook(store.clerk, "2026-03-31", 50, id)) == "not_replaceable"
    }

    expect cancel(sue, 7).status() == 201
    for (date, id) in [("2026-03-30", 7), ("2026-04-01", 7), ("2026-03-31", 2)] {
      expect conflict_of(rebook(store.clerk, date, 55, id)) == "not_replaceable"
    }

    clerks = List.filled_by(8, at => add_account("cy-{at}", :clerk))
    outcomes = tasks.map_index(8, at => conflict_of(rebook(clerks[at], "2026-03-31", 55, 7)))
    expect outcomes.count(outcome => outcome == "201") == 1
    expect outcomes.count(outcome => outcome == "not_replaceable") == 7
    expect store.gaps() == ["0"] and store.stock() == `{"pieces":1000,"value":80.00}`
  })
}

test "a place in closed books is only taken once they're reopened" {
  with_box_of(100, "2026-01-01", store => {
    _ = store.receive("2026-03-31", 10, "box", 500)
    _ = store.count("2026-03-31", 1000)
    _ = cancel(store.supervisor, 1)
    expect write_off(store.supervisor, 2, request_for(1000, 50)).status() == 201
    expect conflict_of(rebook(store.clerk, "2026-03-31", 50, in_place_of: 1)) == "books_closed"

    // A place that comes after the count, on its own date, is open.
    late = store.issue("2026-03-31", 1, "piece").int_at("id")
    _ = cancel(store.supervisor, late)
    _ = cancel(store.supervisor, rebook(store.clerk, "2026-03-31", 1, late).int_at("id"))

    expect undo(store.supervisor, 1).status() == 200
    expect rebook(store.clerk, "2026-03-31", 50, in_place_of: 1).status() == 201
    expect store.gaps() == ["0"] and store.stock() == `{"pieces":1000,"value":50.00}`
  })
}

test "a correction that was wrongly approved is mended by booking its entry anew" {
  with_box_of(100, "2026-01-01", store => {
    for paid in [60, 1] { _ = store.receive("2026-01-05", 12, "piece", paid) }
    _ = store.count("2026-01-05", 1212)
    expect store.warning(3, 1188, 1)
      == "Reading entry 2 in the unit box would close that gap exactly."
    wrong = approve(store.supervisor, 3, 2, "box", 1200).int_at("replacement_id")

    expect cancel(store.supervisor, wrong).status() == 201
    body = movement("receipt", "2026-01-05", 12, "piece").put("total_paid", 1)
    _ = store.clerk.post("/items/1/movements", body.put("in_place_of", wrong).finish())
    expect store.gaps() == ["1188"]
    expect approve(store.supervisor, 3, 1, "box", 1200).int_at("gap_after") == 0
  })
}

// There are just two dates, so that most entries share theirs with others and with counts.
data Line { is_next_day: Bool, what: Booking }
data Typed { quantity: Few, is_in_boxes: Bool, total_paid: Few? }
type Booking = moved(Typed) | counted(Few)

fn Line.book(self, item: Str, in_place_of: Int? = none) -> Int {
  date = if @is_next_day { "2026-01-02" } else { "2026-01-01" }
  match @what {
    :counted(boxes) => {
      body = json.object().put("date", date).put("pieces", 10 * boxes)
      admin().post("{item}/counts", body.finish()).int_at("id")
    }
    :moved(typed) => {
      kind = if typed.total_paid is none { "issue" } else { "receipt" }
      body = movement(kind, date, typed.quantity, if typed.is_in_boxes { "box" } else { "piece" })
        .put("total_paid", typed.total_paid)
      placed = if in_place_of is some(id) { body.put("in_place_of", id) } else { body }
      admin().post("{item}/movements", placed.finish()).int_at("id")
    }
  }
}

// Item 1 gets the entry wrong twice over, and item 2 has it right from the start.
test "an entry that's booked in another's place gives the books that it would have at first" (
  earlier: [Line; 3],
  later: [Line; 4],
  attempts: [Typed; 3],
  is_next_day: Bool,
) {
  set_time_limit(5m)
  with_box_of(10, "2026-01-01", store => {
    _ = admin().post("/items", `{"code":"M8","name":"M8 screw"}`)
    _ = admin().post("/items/2/pack-sizes", size_of("box", 10, "2026-01-01").finish())
    versions = attempts.map(typed => Line { is_next_day, what: :moved(typed) })
    lines = [0, 2].map(at => earlier[..] + [versions[at]] + later[..])
    ids = List.filled_by(2, at => lines[at].map(line => line.book("/items/{at + 1}")))

    var standing = ids[0][earlier.size]
    for version in versions[1..] {
      expect cancel(store.supervisor, standing).status() == 201
      standing = version.book("/items/1", in_place_of: standing)
    }

    expect books_of("/items/1") == books_of("/items/2")
    for at, line in lines[0] {
      if line.what is :counted(_) {
        expect proposals_for(ids[0][at]) == proposals_for(ids[1][at])
      }
    }
  })
}
