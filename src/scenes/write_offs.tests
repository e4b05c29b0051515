// Writing off a count's gap, and undoing that.
import keys
import tasks
import server/scenarios { Reply }
import server/test_db
import /src/main { server_keys }
import ./calls { Store, admin, movement_body }
import ./replies { columns, conflict_of, effect_of }
import ./setups {
  with_box_of, with_loss, with_mistyped_box, with_store, with_ten_boxes, with_three_items,
}

with scenarios
with Keys, keys.KeyChecks = server_keys()

test "a preview shows what a write-off would do, and of eight who then send it, one does that" {
  with_loss(store => {
    without = store.answers()
    expect conflict_of(store.write_off(3, -50)) == "gap_changed"
    for refused in [store.write_off(3, 0), store.write_off(3, -60, value: 3)] {
      expect refused.status() == 400
    }

    shown = store.write_off(3, -60, preview: true)
    expect shown.status() == 200
      and shown.body
        == [
          `{"item_id":1,"count_id":3,"date":"2026-03-31","gap":-60,"reason":"Stocktake",`,
          `"anyway":false,`,
          `"before":{"total_gap":60,"disagreeing_counts":1,"stock":{"pieces":700,"value":35.00}},`,
          `"after":{"total_gap":0,"disagreeing_counts":0,"stock":{"pieces":640,"value":32.00}},`,
          `"value_change":-3.00}`,
        ].join("")
    for is_preview in [false, true] {
      expect store.sent_by(store.clerk).write_off(3, -60, preview: is_preview).status() == 403
    }

    expect store.answers() == without and store.stock() == shown.json_at("before.stock")

    (saved, _) = store.race_of_eight(:supervisor, "books_closed", racer => racer.write_off(3, -60))
    expect saved.status() == 201 and saved.body.contains(shown.body[1..shown.body.size - 1])
    expect columns(store.clerk.get("/items/1/movements"), ["kind", "change", "unit", "booked_by"])
      == [
        "receipt 1000 box 2",
        "issue -300 piece 2",
        "write_off -60 piece {saved.int_at("approved_by")}",
      ]
    expect store.clerk.get("/discrepancies").int_at("items.size") == 0
    for list in ["/items/1/write-offs", "/write-offs"] {
      expect store.clerk.get(list).json_at("items") == "[{saved.body}]"
    }
  })
}

test "writing off a loss shows the mistake that it hid" {
  with_ten_boxes(store => {
    _ = store.count("2026-03-31", 600)
    _ = store.receive("2026-04-10", 5, "piece", 30)
    _ = store.issue("2026-05-01", 900, "piece")
    _ = store.count("2026-06-30", 200)
    expect store.gaps() == ["-400", "95"]
    expect store.clerk.get("/counts/5/proposals").int_at("proposals.size") == 0

    expect effect_of(store.write_off(2, -400))
      == "495 to 495, 2 to 1, 105 to -295, 35.00 to 0.00, -35.00"
    found = store.clerk.get("/counts/5/proposals")
    expect found.int_at("proposals.size") == 1 and found.int_at("proposals.0.movement_id") == 3
    expect store.correct(5, 3, "box", 500).status() == 201
    expect store.gaps() == ["0", "0"] and store.stock() == `{"pieces":200,"value":12.00}`
  })
}

test "closed books refuse whatever would change them, and take what comes after the count" {
  with_ten_boxes(store => {
    _ = store.count("2026-02-28", 990)
    _ = store.count("2026-03-31", 900)
    _ = store.issue("2026-03-31", 100, "piece")
    expect effect_of(store.write_off(3, -100))
      == "110 to 10, 2 to 1, 900 to 800, 45.00 to 40.00, -5.00"
    expect columns(store.clerk.get("/items/1/movements"), ["kind"])
      == ["receipt", "write_off", "issue"]

    for refused in [
      store.issue("2026-03-30", 1, "piece"),
      store.write_off(2, -10),
      store.void(3),
      store.resize("box", 50, "2026-01-01"),
    ] {
      expect conflict_of(refused) == "books_closed"
    }

    expect store.receive("2026-03-31", 2, "box", 12).status() == 201
    expect store.resize("box", 50, "2026-03-31").int_at("rebooked") == 1
    expect store.stock() == `{"pieces":900,"value":52.00}`
    expect store.clerk.get("/counts/2/proposals").int_at("proposals.size") == 0
    expect store.void(2).status() == 204

    // A late count sees the write-off only if it comes after that write-off's count.
    expect store.count("2026-03-30", 1000).int_at("gap") == 0
    expect store.count("2026-03-31", 900).int_at("gap") == 0
  })
}

test "writing off tomorrow's count closes today, but a movement's other faults come first" {
  with_box_of(100, "2026-01-01", store => {
    (today, tomorrow) = ("2027-03-01", "2027-03-02")
    _ = store.receive("2026-01-05", 1, "box", 5)
    count = store.count(tomorrow, 90).int_at("id")
    expect store.write_off(count, -10).status() == 201
    expect conflict_of(store.issue(today, 1, "piece")) == "books_closed"
    expect store.issue(tomorrow, 1, "piece").status() == 201
    expect store.stock() == `{"pieces":89,"value":4.45}`

    closed = "2026-02-01"
    expect conflict_of(store.issue(closed, 1, "bag", in_place_of: count)) == "no_pack_size"
    huge = store.issue(closed, 10_000_001, "box", in_place_of: count)
    expect huge.status() == 400 and huge.text_at("code") == "too_many_pieces"
    expect conflict_of(store.issue(closed, 1, "box", in_place_of: count)) == "not_replaceable"
    expect conflict_of(store.issue(closed, 1, "bag")) == "no_pack_size"
  })
}

test "a write-off closes only its own item, and is listed there and for the store" {
  with_three_items(store => {
    expect store.write_off(6, 800, value: 8).int_at("item_id") == 2
    expect columns(store.clerk.get("/discrepancies"), ["item_id", "gap"]) == ["1 900", "3 700"]
    expect [1, 2, 3].map(id => conflict_of(store.of_item(id).issue("2027-01-20", 1, "piece")))
      == ["201", "books_closed", "201"]

    expect store.write_off(2, 901, value: 9).status() == 201
    expect [1, 2, 3].map(id => store.clerk.get("/items/{id}/write-offs").int_at("items.size"))
      == [1, 1, 0]
    first = store.clerk.get("/write-offs?limit=1")
    expect columns(first, ["id", "item_id"]) == ["1 2"]
    expect columns(store.clerk.get("/write-offs?after={first.text_at("next")}"), ["id", "item_id"])
      == ["2 1"]
  })
}

test "opening stock is valued like a receipt, but is no evidence and can't be corrected" {
  with_box_of(100, "2026-01-01", store => {
    _ = store.count("2026-01-02", 250)
    expect store.write_off(1, 250).status() == 400
    expect store.write_off(1, 250, value: 25).json_at("value") == "25.00"
    expect store.stock() == `{"pieces":250,"value":25.00}`
    expect columns(store.clerk.get("/items/1/movements"), ["id", "place", "quantity", "total_paid"])
      == ["2 1 250 25.00"]

    _ = store.receive("2026-01-05", 10, "box", 50)
    _ = store.issue("2026-02-01", 200, "piece")
    expect store.stock() == `{"pieces":1050,"value":55.00}`

    _ = store.receive("2026-02-20", 12, "piece", 60)
    _ = store.count("2026-03-31", 2250)
    found = store.clerk.get("/counts/6/proposals")
    expect found.int_at("proposals.size") == 1 and found.int_at("proposals.0.movement_id") == 5
    expect found.json_at("proposals.0.usual") == `{"pieces":1000,"price_per_piece":0.050000}`
    expect conflict_of(store.correct(6, 2, "box", 25_000)) == "not_correctable"
  })
}

test "a write-off is checked up to its limits, and only a supervisor's route books one" {
  with_store(store => {
    billion = 1_000_000_000
    _ = store.count("2027-02-01", billion)
    expect store.write_off(1, billion + 1, value: 1).status() == 400
    expect store.write_off(1, -billion - 1).status() == 400
    expect store.write_off(1, 5, value: -1).status() == 400

    for (reason, value, status) in [
      (0, "1", 400),
      (201, "1", 400),
      (1, "1.005", 400),
      (1, "1000000000.01", 400),
      (200, "1000000000", 201),
    ] {
      body = "\{\"gap\":{billion},\"reason\":\"{"é".repeat(reason)}\",\"value\":{value}}"
      expect store.supervisor.post("/counts/1/write-offs", body).status() == status
    }

    void = store.count("2027-01-01", 5).int_at("id")
    _ = store.void(void)
    expect conflict_of(store.write_off(void, -1)) == "count_is_void"
    expect store.write_off(99, -1).status() == 404
    expect store.clerk.get("/items/2/write-offs").status() == 404
    typed = movement_body("write_off", "2027-02-02", 1, "piece")
    expect store.sent_by(store.supervisor).book(typed).status() == 400
  })
}

test "a write-off's reason can't have a NUL, even to be previewed" {
  with_ten_boxes(store => {
    _ = store.count("2026-03-31", 900)
    expect store.write_off(2, -100, reason: "a\0b", preview: each(true, false)).status() == 400
  })
}

test "a write-off's preview doesn't use up its idempotency key" {
  with_loss(store => {
    keyed = store.with_key("breakage")
    expect keyed.write_off(3, -60, preview: true).status() == 200
    saved = keyed.write_off(3, -60)
    repeat = keyed.write_off(3, -60)
    expect (saved.status(), repeat.status()) == (201, 201) and repeat.body == saved.body
  })
}

// ## The warning that one mistake explains the gap

test "a wrong unit that a later loss hides isn't written off, and is mended by booking it anew" {
  with_box_of(100, "2026-01-01", store => {
    _ = store.receive("2026-01-05", 20, "box", 100)
    _ = store.receive("2026-02-01", 2, "piece", 10)
    for (date, pieces) in [("03-31", 2200), ("06-30", 2000), ("09-30", 2000)] {
      _ = store.count("2026-{date}", pieces)
    }

    expect store.warning(3, 198, 9.90)
      == "Reading entry 2 in the unit box would close that gap exactly."
    expect store.proposals(3) == []
    expect conflict_of(store.correct(3, 2, "box", 200)) == "contradicts_counts"

    expect store.cancel(2).status() == 201
    expect store.receive("2026-02-01", 2, "box", 10, in_place_of: 2).status() == 201
    expect store.gaps() == ["0", "-200", "-200"]
    expect store.write_off(4, -200).status() == 201
    expect store.gaps() == ["0", "0", "0"] and store.stock() == `{"pieces":2000,"value":100.00}`
  })
}

test "a wrong unit whose correction would overdraw the books isn't written off either" {
  with_box_of(100, "2026-01-01", store => {
    _ = store.receive("2026-01-05", 1, "box", 5)
    _ = store.issue("2026-02-01", 2, "piece")
    _ = store.receive("2026-02-01", 10, "box", 50)
    _ = store.count("2026-03-31", 900)
    expect store.warning(4, -198) == "Reading entry 2 in the unit box would close that gap exactly."
    expect conflict_of(store.correct(4, 2, "box", 200)) == "negative_balance"
    expect store.write_off(4, -198, anyway: true).status() == 201
  })
}

test "a duplicate isn't written off without `anyway`, whatever its reference" {
  with_ten_boxes(store => {
    for reference in ["DN-7", each("DN-7", "DN-8")] {
      _ = store.receive("2026-02-01", 10, "box", 80, reference)
    }

    _ = store.count("2026-03-31", 2000)
    expect store.warning(4, -1000)
      == "Cancelling entry 3 as a duplicate would close that gap exactly."
    expect store.write_off(4, -1000, anyway: true).status() == 201
    expect store.stock() == `{"pieces":2000,"value":160.00}`
  })
}

test "a receipt of another price or date is no duplicate, and nor is one that leaves a gap" {
  with_ten_boxes(store => {
    (date, paid, pieces) = each(("02-01", 81, 2000), ("02-02", 80, 2000), ("02-01", 80, 2100))
    _ = store.receive("2026-02-01", 10, "box", 80)
    _ = store.receive("2026-{date}", 10, "box", paid)
    _ = store.count("2026-03-31", pieces)
    expect store.write_off(4, pieces - 3000).status() == 201
  })
}

test "an entry's twin may be closed or come after the count, but can't be cancelled or a write-off" {
  with_ten_boxes(store => {
    _ = store.issue("2026-02-01", 7, "piece")
    _ = store.count("2026-02-01", 988)
    expect store.write_off(3, -5).status() == 201

    // Entry 5 is the whole of count 6's gap, and is just like the write-off.
    _ = store.issue("2026-02-01", 5, "piece")
    _ = store.count("2026-02-01", 988)
    expect store.write_off(6, 5, value: 1, preview: true).status() == 200
    twin = store.issue("2026-02-01", 5, "piece").int_at("id")
    expect store.warning(6, 5, 1).starts_with("Cancelling entry 5 ")
    _ = store.cancel(twin)
    expect store.write_off(6, 5, value: 1, preview: true).status() == 200

    late = store.issue("2026-02-01", 7, "piece").int_at("id")
    count = store.count("2026-02-01", 983).int_at("id")
    expect store.warning(count, 7, 1).starts_with("Cancelling entry {late} ")
  })
}

test "a wrong pack size gets no warning, and is resized once its write-off is undone" {
  with_mistyped_box(store => {
    expect store.write_off(3, 180, value: 9, preview: true).status() == 200
    expect store.write_off(3, 180, value: 9, anyway: true).json_at("anyway") == "true"
    expect store.stock() == `{"pieces":200,"value":19.00}`
    expect conflict_of(store.resize("box", 100, "2026-01-01")) == "books_closed"

    expect store.undo(1).json_at("undo_value_change") == "-9.00"
    expect store.resize("box", 100, "2026-01-01").status() == 201
    expect store.stock() == `{"pieces":200,"value":10.00}`
  })
}

// ## Undoing

test "write-offs are undone from the latest back, which lets a hidden mistake be corrected" {
  with_ten_boxes(store => {
    _ = store.receive("2026-02-20", 12, "piece", 60)
    _ = store.count("2026-03-31", 2200)
    _ = store.count("2026-06-30", 2190)
    expect conflict_of(store.write_off(3, 1188, value: 59.40)) == "explained"
    first = store.write_off(3, 1188, value: 59.40, anyway: true)
    expect effect_of(first, ["anyway"])
      == "true, 2366 to 10, 2 to 1, 1012 to 2200, 110.00 to 169.40, 59.40"
    expect store.write_off(4, -10).json_at("value_change") == "-0.50"
    for refused in [store.correct(3, 2, "box", 1200), store.undo(1)] {
      expect conflict_of(refused) == "books_closed"
    }

    expect store.undo(2).json_at("undo_value_change") == "0.50"
    expect conflict_of(store.issue("2026-03-30", 1, "piece")) == "books_closed"
    undone = store.sent_by(admin()).undo(1)
    expect undone.status() == 200
      and undone.body
        == first.body.trim_suffix("}")
          + `,"undone_by":1,"undone_at":`
          + undone.json_at("undone_at")
          + `,"undo_value_change":-59.40}`
    expect store.gaps() == ["1188", "1178"]
    for id in [1, 2] { expect conflict_of(store.undo(id)) == "already_undone" }

    expect store.correct(3, 2, "box", 1200).status() == 201
    expect store.write_off(4, -10).status() == 201
    expect store.stock() == `{"pieces":2190,"value":109.50}`
    for id in [1, 2] { expect conflict_of(store.undo(id)) == "already_undone" }
    expect columns(store.clerk.get("/items/1/movements"), ["role", "change", "booked_by"]) == [
      "original 1000 2",
      "original 12 2",
      "reversal -12 3",
      "replacement 1200 3",
      "original 1188 3",
      "reversal -1188 1",
      "original -10 3",
      "reversal 10 3",
      "original -10 3",
    ]
    listed = store.clerk.get("/write-offs")
    expect listed.int_at("items.size") == 3 and listed.body.count("undone_by") == 2
    expect listed.json_at("items.0") == undone.body
  })
}

test "two counts of one date are written off apart, and of eight who undo one, one does" {
  with_ten_boxes(store => {
    for pieces in [900, 950] { _ = store.count("2026-03-31", pieces) }
    expect store.write_off(2, -100).status() == 201
    expect store.gaps() == ["0", "50"]
    expect store.write_off(3, 50, value: 0).status() == 201
    expect store.gaps() == ["0", "0"] and store.stock() == `{"pieces":950,"value":45.00}`

    expect store.sent_by(store.clerk).undo(2).status() == 403 and store.undo(3).status() == 404
    (undone, _) = store.race_of_eight(:supervisor, "already_undone", racer => racer.undo(2))
    expect undone.status() == 200
    expect store.gaps() == ["0", "50"]
  })
}

test "an undo may overdraw the books, and leaves its count free to be made void" {
  with_store(store => {
    _ = store.count("2027-01-02", 250)
    _ = store.write_off(1, 250, value: 25)
    _ = store.issue("2027-01-03", 200, "piece")
    expect store.undo(1).json_at("undo_value_change") == "-5.00"
    expect store.stock() == `{"pieces":-200,"value":0.00}`
    expect store.issue("2027-01-01", 1, "piece").status() == 201
    expect store.void(1).status() == 204
    expect store.clerk.get("/write-offs").int_at("items.size") == 1
  })
}

// ## Races and faults

// Each of these would change count 2's gap or make it void, and so stop its write-off.
fn Store.disturb(self, choice: Int) -> Reply {
  match choice {
    0 => @issue("2026-02-01", 5, "piece")
    1 => @sent_by(admin()).correct(2, 1, "piece", 10)
    2 => @sent_by(admin()).resize("box", 50, "2026-01-01")
    else => @sent_by(admin()).void(2)
  }
}

test "of a write-off and a change to the books before its count, only one is saved" {
  with_ten_boxes(store => {
    _ = store.count("2026-03-31", 20)
    (choice, first) = (each(0..4), each(0, 1))
    replies = tasks.map_index(2, task => {
      if task == first { return store.write_off(2, -980) }
      store.disturb(choice)
    })

    (written_off, disturbed) = (replies[first], replies[1 - first])
    if written_off.status() == 201 {
      expect conflict_of(disturbed) == "books_closed" and store.gaps() == ["0"]
      expect store.stock() == written_off.json_at("after.stock")
    } else {
      expect conflict_of(written_off) == if choice == 3 { "count_is_void" } else { "gap_changed" }
      expect disturbed.status() < 300 and store.clerk.get("/write-offs").int_at("items.size") == 0
    }
  })
}

test "of an undo and a later count's write-off, only one is saved" {
  with_loss(store => {
    _ = store.count("2026-06-30", 600)
    _ = store.write_off(3, -60)
    first = each(0, 1)
    replies = tasks.map_index(2, task => {
      if task == first { store.undo(1) } else { store.sent_by(admin()).write_off(4, -40) }
    })

    outcome = [conflict_of(replies[first]), conflict_of(replies[1 - first])] + store.gaps()
    expect outcome.join(" ") is "200 gap_changed -60 -100" | "books_closed 201 0 0"
  })
}

// A request may still be under way, so both tables are read at one moment.
fn records_undos_and_entries() -> Text {
  counted = test_db.rows("""
    select concat_ws(' ', count(*), count(undone_by), (select count(*) from movement)) from write_off
    """)
  counted[0][0] else panic("concat_ws is never null")
}

test "whatever fails, a retried write-off is saved whole and once" {
  set_time_limit(5m)
  with_loss(store => {
    keyed = store.with_key("breakage")
    _ = simulate(() => keyed.write_off(3, -60))
    expect records_undos_and_entries() is "0 0 2" | "1 0 3"
    expect keyed.write_off(3, -60).json_at("value_change") == "-3.00"
    expect records_undos_and_entries() == "1 0 3"
  })
}

test "whatever fails, a retried undo is saved whole and once" {
  set_time_limit(5m)
  with_loss(store => {
    _ = store.write_off(3, -60)
    keyed = store.with_key("found-them")
    _ = simulate(() => keyed.undo(1))
    expect records_undos_and_entries() is "1 0 3" | "1 1 4"
    expect keyed.undo(1).json_at("undo_value_change") == "3.00"
    expect records_undos_and_entries() == "1 1 4"
  })
}
