// Cancelling an entry that should never have been booked.
import json
import keys
import tasks
import server/scenarios { Reply }
import server/test_db
import /src/main { server_keys }
import ./calls { Store, admin }
import ./replies { columns, conflict_of, effect_of }
import ./setups { with_box_of, with_ten_boxes, with_three_items }
import ./shelves { Delivery, keep_shelf, with_twin_items }

with scenarios
with Keys, keys.KeyChecks = server_keys()

// Entries 2 and 3 are one delivery, and count 4 finds it once.
fn with_duplicate(scene: fn(Store)) {
  with_ten_boxes(store => {
    for _ in 0..2 {
      _ = store.receive("2026-02-01", 10, "box", 80, reference: "DN-7")
    }

    expect store.count("2026-03-31", 2000).int_at("id") == 4
    scene(store)
  })
}

test "a preview shows what a cancellation would do, and of eight who then send it, one does that" {
  with_duplicate(store => {
    without = store.answers()
    shown = store.cancel(3, preview: true)
    expect shown.status() == 200
      and shown.body
        == [
          `{"movement_id":3,"reason":"Entered twice","before":`,
          `{"total_gap":1000,"disagreeing_counts":1,"stock":{"pieces":3000,"value":210.00}},`,
          `"after":{"total_gap":0,"disagreeing_counts":0,"stock":{"pieces":2000,"value":130.00}},`,
          `"value_change":-80.00}`,
        ].join("")
    expect store.cancel(3, reason: "").status() == 400
    expect store.sent_by(store.clerk).cancel(3).status() == 403
    expect store.sent_by(store.clerk).cancel(3, preview: true).status() == 403
    expect store.answers() == without and store.stock() == shown.json_at("before.stock")

    (saved, winner) = store.race_of_eight(:supervisor, "not_cancellable", racer => racer.cancel(3))
    by = 4 + winner  // There were three accounts before theirs.
    expect saved.status() == 201
    expect saved.body
      == `{"id":1,"movement_id":3,"reversal_id":5,`
        + shown.body.trim_prefix(`{"movement_id":3,`).trim_suffix("}")
        + ",\"approved_by\":{by},\"approved_at\":{saved.json_at("approved_at")}}"

    listed = store.clerk.get("/items/1/movements")
    expect columns(listed, ["id", "role", "is_reversed", "date", "place", "change", "total_paid"])
      == [
        "1 original false 2026-01-05 1 1000 50.00",
        "2 original false 2026-02-01 2 1000 80.00",
        "3 original true 2026-02-01 3 1000 80.00",
        "5 reversal false 2026-02-01 3 -1000 -80.00",
      ]
    expect listed.text_at("items.3.reference") == "DN-7"
      and listed.int_at("items.3.booked_by") == by
    expect store.stock() == shown.json_at("after.stock")
    expect store.clerk.get("/discrepancies").int_at("items.size") == 0
    expect store.clerk.get("/items/1/cancellations").json_at("items") == "[{saved.body}]"
  })
}

test "a wrong price is mended by cancelling the receipt and booking it anew" {
  with_box_of(100, "2026-01-01", store => {
    _ = store.receive("2026-01-05", 10, "box", 500)
    _ = store.issue("2026-02-01", 300, "piece")
    _ = store.count("2026-03-31", 700)
    expect effect_of(store.cancel(1)) == "0 to 1000, 0 to 1, 700 to -300, 350.00 to 0.00, -350.00"
    expect store.receive("2026-01-05", 10, "box", 50).status() == 201
    expect store.gaps() == ["0"] and store.stock() == `{"pieces":700,"value":35.00}`
  })
}

test "a cancelled issue is neither proposed nor resized" {
  with_ten_boxes(store => {
    for _ in 0..2 { _ = store.issue("2026-02-01", 2, "box") }
    _ = store.count("2026-03-31", 800)
    expect store.clerk.get("/counts/4/proposals").int_at("proposals.size") == 2
    expect effect_of(store.cancel(3)) == "200 to 0, 1 to 0, 600 to 800, 30.00 to 40.00, 10.00"
    expect store.gaps() == ["0"]
    expect store.clerk.get("/counts/4/proposals").int_at("proposals.size") == 0

    expect store.void(4).status() == 204
    expect store.resize("box", 50, "2026-01-01").int_at("rebooked") == 2
    expect store.stock() == `{"pieces":400,"value":40.00}`
    expect store.entries().last_items(2) == ["original -200", "reversal 200"]
  })
}

test "a replacement can be cancelled, but not its original, a reversal or another item's entry" {
  with_box_of(100, "2026-01-01", store => {
    _ = store.receive("2026-02-20", 12, "piece", 60)
    _ = store.count("2026-03-31", 1200)
    expect store.correct(2, 1, "box", 1200).int_at("replacement_id") == 4
    expect store.add_item("M8").receive("2026-02-20", 12, "piece", 60).int_at("id") == 5

    without = store.answers()
    for id in [1, 3, 5, 2, 0, -1, Int.max_value()] {
      expect conflict_of(store.cancel(id)) == "not_cancellable"
      expect conflict_of(store.cancel(id, preview: true)) == "not_cancellable"
    }

    expect store.answers() == without

    saved = store.cancel(4)
    expect effect_of(saved) == "0 to 1200, 0 to 1, 1200 to 0, 60.00 to 0.00, -60.00"
    expect store.entries() == ["original 12", "reversal -12", "replacement 1200", "reversal -1200"]
    expect conflict_of(store.cancel(saved.int_at("reversal_id"))) == "not_cancellable"
    expect conflict_of(store.correct(2, 4, "piece", 12)) == "not_correctable"
    expect store.supervisor.delete("/items/1/pack-sizes/1").status() == 409
    expect store.add_pack("box", 50, "2026-02-20").status() == 409
  })
}

test "a cancelled entry is no evidence of what's usual" {
  with_ten_boxes(store => {
    _ = store.receive("2026-01-20", 40, "box", 800)
    _ = store.receive("2026-02-20", 12, "piece", 60)
    _ = store.count("2026-03-31", 2200)
    expect effect_of(store.cancel(2)).starts_with("2812 to 1188,")
    found = store.clerk.get("/counts/4/proposals")
    expect found.int_at("proposals.size") == 1 and found.int_at("proposals.0.movement_id") == 3
    expect found.text_at("proposals.0.unit") == "box"
    expect found.json_at("proposals.0.usual") == `{"pieces":1000,"price_per_piece":0.050000}`
  })
}

test "an entry in closed books is only cancelled once they're reopened, and a write-off never" {
  with_ten_boxes(store => {
    _ = store.issue("2026-03-31", 300, "piece")
    _ = store.count("2026-03-31", 640)
    _ = store.issue("2026-03-31", 5, "piece")
    expect store.write_off(3, -60).status() == 201
    expect [1, 2, 5].map(id => conflict_of(store.cancel(id, preview: true)))
      == ["books_closed", "books_closed", "not_cancellable"]
    expect [1, 2, 5, 4].map(id => conflict_of(store.cancel(id)))
      == ["books_closed", "books_closed", "not_cancellable", "201"]
    expect store.gaps() == ["0"]

    expect store.undo(1).status() == 200
    expect [5, 7, 2].map(id => conflict_of(store.cancel(id)))
      == ["not_cancellable", "not_cancellable", "201"]
    expect store.write_off(3, -360).status() == 201
    expect conflict_of(store.cancel(2)) == "not_cancellable"
  })
}

test "a reversal takes its entry's side of a count on that date, and one booked anew comes last" {
  with_ten_boxes(store => {
    _ = store.count("2026-01-05", 1000)
    expect store.cancel(1).int_at("after.total_gap") == 1000
    _ = store.receive("2026-01-05", 10, "box", 55)
    expect store.gaps() == ["1000"] and store.count("2026-01-05", 1000).int_at("gap") == 0
  })
}

test "a cancellation changes only its own item, and is listed there by id" {
  with_three_items(store => {
    late = store.issue("2027-01-02", 1, "piece").int_at("id")
    for id in [8, late] { expect store.cancel(id).status() == 201 }

    expect columns(store.clerk.get("/discrepancies"), ["item_id", "gap"])
      == ["1 900", "2 1000", "3 700"]
    expect [1, 3].map(id => store.clerk.get("/items/{id}/cancellations").int_at("items.size"))
      == [0, 0]
    first = store.clerk.get("/items/2/cancellations?limit=1")
    rest = store.clerk.get("/items/2/cancellations?after={first.text_at("next")}")
    expect [first, rest].flat_map(page => columns(page, ["id", "movement_id"]))
      == ["1 8", "2 {late}"]
    expect store.clerk.get("/items/4/cancellations").status() == 404
    expect store.of_item(4).cancel(8).status() == 404
  })
}

test "a cancellation needs a reason of up to 200 characters, even to be previewed" {
  with_ten_boxes(store => {
    (is_preview, longest) = (each(false, true), "é".repeat(200))
    missing = json.object().put("movement_id", 1).put("preview", is_preview).finish()
    expect store.supervisor.post("/items/1/cancellations", missing).status() == 400
    expect store.cancel(1, longest + "e", preview: is_preview).status() == 400
    expect store.cancel(1, "a\0b", preview: is_preview).status() == 400
    expect store.cancel(1, longest, preview: is_preview).text_at("reason") == longest
  })
}

test "a cancellation's preview doesn't use up its idempotency key" {
  with_duplicate(store => {
    keyed = store.with_key("dn-7")
    expect keyed.cancel(3, preview: true).status() == 200
    (saved, repeat) = (keyed.cancel(3), keyed.cancel(3))
    expect (saved.status(), repeat.status()) == (201, 201) and repeat.body == saved.body
  })
}

test "once an entry is cancelled, an item reads like one that never had it" (
  stray: Delivery,
  deliveries: [Delivery; 6],
) {
  set_time_limit(5m)
  with_twin_items((store, right) => {
    (date, unit) = ("2026-01-0{stray.day}", if stray.is_in_boxes { "box" } else { "piece" })
    booked = if stray.is_taken_out {
      store.issue(date, stray.quantity, unit)
    } else {
      store.receive(date, stray.quantity, unit, 77)
    }

    // This count is so far off that any receipt in pieces is a suspect.
    counts = [store, right].map(item => {
      keep_shelf(item, deliveries, _ => 10)
      item.count("2026-01-09", 1000).int_at("id")
    })

    expect store.cancel(booked.int_at("id")).status() == 201
    expect store.books() == right.books()
    expect store.proposals(counts[0]) == store.proposals(counts[1])
  })
}

// ## Races and faults

// Each of these would reverse entry 1, or close the books on it.
fn rival(store: Store, choice: Int) -> Reply {
  match choice {
    0 => store.sent_by(admin()).correct(2, 1, "piece", 10)
    1 => store.sent_by(admin()).resize("box", 50, "2026-01-01")
    else => store.sent_by(admin()).write_off(2, -980)
  }
}

test "whatever races a cancellation, the entry is reversed at most once, and the report is true" {
  with_ten_boxes(store => {
    _ = store.count("2026-03-31", 20)
    (choice, first) = (each(0..3), each(0, 1))
    replies = tasks.map_index(2, task => {
      if task == first { store.cancel(1) } else { rival(store, choice) }
    })

    (cancelled, other) = (replies[first], replies[1 - first])
    if cancelled.status() == 201 {
      expect conflict_of(other) == ["not_correctable", "201", "gap_changed"][choice]
      expect store.entries() == ["original 1000", "reversal -1000"]
      expect effect_of(cancelled) == "980 to 20, 1 to 1, 1000 to 0, 50.00 to 0.00, -50.00"
    } else {
      expect conflict_of(cancelled) == if choice == 2 { "books_closed" } else { "not_cancellable" }
      expect other.status() == 201 and store.gaps() == [["10", "-480", "0"][choice]]
      expect store.clerk.get("/items/1/cancellations").int_at("items.size") == 0
    }
  })
}

test "of two cancellations at once, the second starts from the books that the first left" {
  with_duplicate(store => {
    supervisors = [store.supervisor, admin()]
    _ = tasks.map_index(2, at => store.sent_by(supervisors[at]).cancel(2 + at))
    expect columns(store.clerk.get("/items/1/cancellations"), [
      "before.stock.value", "after.stock.value",
    ]) == ["210.00 130.00", "130.00 50.00"]
  })
}

test "whatever fails, a retried cancellation is saved whole and once" {
  set_time_limit(5m)
  with_duplicate(store => {
    keyed = store.with_key("dn-7")
    _ = simulate(() => keyed.cancel(3))

    // It may still be under way, so both tables are read at one moment.
    saved = test_db.rows("select (select count(*) from cancellation), count(*) from movement")
    expect saved == [["0", "3"]] or saved == [["1", "4"]]
    expect keyed.cancel(3).json_at("value_change") == "-80.00"
    expect store.entries().size == 4
    expect store.clerk.get("/items/1/cancellations").int_at("items.size") == 1
  })
}
