// Mending a pack size that has been used.
import keys
import tasks
import server/scenarios
import server/test_db
import /src/main { server_keys }
import ./calls { add_account, admin, movement_body }
import ./replies { columns, effect_of }
import ./setups { with_box_of, with_mistyped_box, with_store, with_three_items }
import ./shelves { Delivery, Few, keep_shelf, with_twin_items }

with scenarios
with Keys, keys.KeyChecks = server_keys()

const own_fields: [Str] = ["pieces_before", "rebooked"]

test "a box of 100 that was entered as 10 can be mended after it's been used" {
  with_mistyped_box(store => {
    expect store.resize("box", 100, "2026-01-01").status() == 201
    expect store.clerk.get("/items/1/stock").body == `{"pieces":200,"value":10.00}`
    expect columns(store.clerk.get("/items/1/pack-sizes"), ["pieces"]) == ["100"]
    expect store.clerk.get("/discrepancies").int_at("items.size") == 0
  })
}

test "a preview shows what a resize would do, and of eight who then send it, one does that" {
  with_mistyped_box(store => {
    without = store.answers()
    shown = store.resize("box", 100, "2026-01-01", preview: true)
    expect shown.status() == 200
      and shown.body
        == [
          `{"unit":"box","pieces":100,"valid_from":"2026-01-01","pieces_before":10,"rebooked":2,`,
          `"before":{"total_gap":180,"disagreeing_counts":1,"stock":{"pieces":20,"value":10.00}},`,
          `"after":{"total_gap":0,"disagreeing_counts":0,"stock":{"pieces":200,"value":10.00}},`,
          `"value_change":0.00}`,
        ].join("")
    expect store.resize("box", 9, "2026-01-01", preview: true).text_at("code")
      == "contradicts_counts"
    expect store.sent_by(store.clerk).resize("box", 100, "2026-01-01", preview: true).status()
      == 403
    expect store.sent_by(store.clerk).resize("box", 100, "2026-01-01").status() == 403
    expect store.answers() == without and store.clerk.get("/items/1/stock").int_at("pieces") == 20

    (saved, _) = store.race_of_eight(:supervisor, "size_unchanged", racer => {
      racer.resize("box", 100, "2026-01-01")
    })

    expect saved.status() == 201 and saved.body.contains(shown.body[1..shown.body.size - 1])
    expect store.entries().size == 6
    expect store.clerk.get("/items/1/resizes").json_at("items") == "[{saved.body}]"
    expect columns(store.clerk.get("/items/1/pack-sizes"), ["pieces"]) == ["100"]
    expect store.clerk.get("/discrepancies").int_at("items.size") == 0
  })
}

test "a resize's preview doesn't use up its idempotency key" {
  with_mistyped_box(store => {
    keyed = store.with_key("mend-box")
    expect keyed.resize("box", 100, "2026-01-01", preview: true).int_at("rebooked") == 2
    _ = store.receive("2026-03-02", 1, "box", 5)
    expect keyed.resize("box", 100, "2026-01-01", preview: true).int_at("rebooked") == 3

    saved = keyed.resize("box", 100, "2026-01-01")
    repeat = keyed.resize("box", 100, "2026-01-01")
    expect (saved.status(), repeat.status()) == (201, 201) and repeat.body == saved.body
  })
}

test "a resize from a new date rebooks the entries until the next size, and no others" {
  with_box_of(100, "2026-01-01", store => {
    _ = store.add_pack("box", 25, "2026-06-01")
    _ = store.receive("2026-01-05", 10, "box", 100)
    _ = store.receive("2026-03-01", 10, "box", 60)
    _ = store.issue("2026-04-01", 1200, "piece")
    _ = store.count("2026-04-30", 300)
    _ = store.receive("2026-06-01", 4, "box", 20)

    saved = store.resize("box", 50, "2026-03-01")
    expect effect_of(saved, own_fields)
      == "100, 1, 500 to 0, 1 to 0, 900 to 400, 68.00 to 56.00, -12.00"
    expect store.clerk.get("/items/1/resizes").json_at("items") == "[{saved.body}]"
    expect columns(store.clerk.get("/items/1/resizes"), [
      "id", "unit", "pieces", "valid_from", "approved_by",
    ]) == ["1 box 50 2026-03-01 3"]
    expect store.clerk.get("/items/1/stock").body == saved.json_at("after.stock")

    expect store.add_pack("box", 30, "2026-07-01").status() == 201
    id = store.clerk.get("/items/1/pack-sizes").int_at("items.1.id")
    expect store.supervisor.delete("/items/1/pack-sizes/{id}").status() == 409
  })
}

test "a resize that would overdraw the books for a while saves nothing" {
  with_box_of(100, "2026-01-01", store => {
    _ = store.receive("2026-01-05", 10, "box", 50)
    _ = store.issue("2026-02-01", 600, "piece")
    _ = store.receive("2026-02-10", 1000, "piece", 50)
    _ = store.count("2026-03-01", 900)
    expect store.resize("box", 50, "2026-01-01").text_at("code") == "negative_balance"
    expect columns(store.clerk.get("/items/1/pack-sizes"), ["pieces"]) == ["100"]
    expect store.entries().size == 3
  })
}

test "a resize needs no count, but can't contradict one" {
  with_box_of(100, "2026-01-01", store => {
    _ = store.receive("2026-01-05", 10, "box", 50)
    count = store.count("2026-03-01", 1000).int_at("id")
    for (unit, pieces, code) in [
      ("box", 50, "contradicts_counts"),
      ("bag", 50, "no_pack_size"),
      ("box", 100_000_001, "too_many_pieces"),
    ] {
      refused = store.resize(unit, pieces, "2026-01-01")
      expect refused.status() == 409 and refused.text_at("code") == code
    }

    _ = store.void(count)
    expect effect_of(store.resize("box", 50, "2026-01-01"), own_fields)
      == "100, 1, 0 to 0, 0 to 0, 1000 to 500, 50.00 to 50.00, 0.00"
  })
}

test "a resize rebooks a correction's replacement, and leaves a reversed entry as it was" {
  with_box_of(100, "2026-01-01", store => {
    _ = store.receive("2026-01-05", 12, "piece", 60)
    _ = store.book(movement_body("receipt", "2026-01-06", 5, "box").put("total_paid", 0.25))
    _ = store.count("2026-03-01", 1445)
    expect store.correct(3, 1, "box", 1200).status() == 201
    expect store.correct(3, 2, "piece", 5).status() == 201

    expect effect_of(store.resize("box", 120, "2026-01-01"), own_fields)
      == "100, 1, 240 to 0, 1 to 0, 1205 to 1445, 60.25 to 60.25, 0.00"
    expect columns(store.clerk.get("/items/1/movements"), ["role", "quantity", "pack_size"]) == [
      "original 12 1",
      "reversal -12 1",
      "replacement 12 100",
      "reversal -12 100",
      "replacement 12 120",
      "original 5 100",
      "reversal -5 100",
      "replacement 5 1",
    ]

    // It's the size in force that mustn't change, and not the one that the entry was booked with.
    expect store.add_pack("box", 100, "2026-01-06").status() == 409
    id = store.add_pack("box", 120, "2026-01-06").int_at("id")
    expect store.supervisor.delete("/items/1/pack-sizes/{id}").status() == 204
  })
}

test "a resize's entries keep all but the size, and can be resized or corrected in their turn" {
  with_store(store => {
    _ = store.receive("2027-01-20", 12, "box", 60, reference: "INV-7")
    _ = store.count("2027-01-20", 12)
    expect store.resize("box", 50, "2027-01-01").status() == 201
    expect store.sent_by(admin()).resize("box", 20, "2027-01-20").status() == 201
    expect store.correct(2, 4, "piece", 12).text_at("code") == "not_correctable"
    expect store.correct(2, 6, "piece", 12).int_at("gap_before") == -228

    listed = store.clerk.get("/items/1/movements")
    expect columns(listed, ["date", "place", "reference"]) == List.filled(7, "2027-01-20 1 INV-7")
    expect columns(listed, ["role", "quantity", "unit", "change", "total_paid", "booked_by"]) == [
      "original 12 box 1200 60.00 2",
      "reversal -12 box -1200 -60.00 3",
      "replacement 12 box 600 60.00 3",
      "reversal -12 box -600 -60.00 1",
      "replacement 12 box 240 60.00 1",
      "reversal -12 box -240 -60.00 3",
      "replacement 12 piece 12 60.00 3",
    ]
    expect columns(store.clerk.get("/items/1/resizes"), ["pieces"]) == ["50", "20"]
  })
}

test "a resize is checked as a new pack size is, and its record outlasts its size" {
  with_store(store => {
    expect store.resize("piece", 2, "2027-01-01").text_at("code") == "not_a_pack"
    expect store.resize("Box", 50, "2027-01-01").status() == 400
    expect store.resize("box", 0, "2027-01-01").status() == 400
    expect store.resize("box", 50, "0000-01-02").status() == 400
    expect store.of_item(2).resize("box", 50, "2027-01-01").status() == 404
    expect store.clerk.get("/items/2/resizes").status() == 404

    expect store.resize("box", 50, "9999-12-31").int_at("rebooked") == 0
    expect store.supervisor.delete("/items/1/pack-sizes/2").status() == 204
    expect store.clerk.get("/items/1/resizes").int_at("items.size") == 1
  })
}

test "a resize changes only its own item, and is only listed there" {
  with_three_items(store => {
    saved = store.resize("box", 250, "2027-01-10")
    expect effect_of(saved, own_fields)
      == "200, 1, 800 to 750, 1 to 1, 200 to 250, 2.00 to 2.00, 0.00"
    expect columns(store.clerk.get("/discrepancies"), ["item_id", "gap"])
      == ["1 900", "2 750", "3 700"]
    expect [1, 2, 3].map(id => store.clerk.get("/items/{id}/resizes").int_at("items.size"))
      == [0, 1, 0]
  })
}

// From the 3rd to the 6th a box holds `truth`. Item 1 has that mistyped, or doesn't have it at all.
test "a mended item has the books that it would have had with the right size from the start" (
  truth: Few,
  mistyped: Few?,
  deliveries: [Delivery; 8],
) {
  set_time_limit(5m)
  with_twin_items((store, right) => {
    _ = store.add_pack("box", 20, "2026-01-07")
    if mistyped is some(typo) and typo != truth { _ = store.add_pack("box", typo, "2026-01-03") }
    _ = right.add_pack("box", truth, "2026-01-03")
    _ = right.add_pack("box", 20, "2026-01-07")
    for item in [store, right] {
      keep_shelf(item, deliveries, on => if on < 3 { 10 } else if on < 7 { truth } else { 20 })
    }

    expect store.resize("box", truth, "2026-01-03").status() == 201
    expect store.books() == right.books()
  })
}

// ## Races and faults

// Each has an account of its own, since one account's writes take turns anyway.
test "whatever races a resize, what stands has the size in force, and the report is true" {
  with_store(store => {
    _ = store.receive("2027-01-05", 5, "box", 10)
    _ = store.count("2027-01-06", 5)
    (sam, first) = (add_account("sam", :supervisor), each(0..4))
    replies = tasks.map_index(4, task => match (first + task) % 4 {
      0 => store.resize("box", 50, "2027-01-01")
      1 => store.receive("2027-01-07", 1, "box", 1)
      2 => store.sent_by(sam).correct(2, 1, "piece", 5)
      else => store.sent_by(admin()).add_pack("box", 20, "2027-01-07")
    })

    [resized, booked, corrected, added] =
      List.filled_by(4, at => replies[(at + 4 - first) % 4]) else panic("there are four")
    expect resized.status() == 201 and booked.status() == 201
    expect corrected.status() == 201 or corrected.text_at("code") == "not_correctable"
    expect added.status() is 201 | 409
    pieces = (if corrected.status() == 201 { 5 } else { 250 })
      + (if added.status() == 201 { 20 } else { 50 })
    expect store.clerk.get("/items/1/stock").int_at("pieces") == pieces

    listed = store.clerk.get("/items/1/movements")
    changes = List
      .filled_by(listed.int_at("items.size"), at => at)
      .filter(at => listed.int_at("items.{at}.booked_by") == 3)
      .map(at => listed.int_at("items.{at}.change"))
    expect changes.size == 2 * resized.int_at("rebooked")
    expect changes.sum()
      == resized.int_at("after.stock.pieces") - resized.int_at("before.stock.pieces")
  })
}

test "whatever fails, a retried resize is saved whole and once" {
  set_time_limit(5m)
  with_mistyped_box(store => {
    keyed = store.with_key("mend-box")
    _ = simulate(() => keyed.resize("box", 100, "2026-01-01"))

    // It may still be under way, so all three tables are read at one moment.
    saved = test_db.rows("""
      select (select count(*) from resize), (select pieces from pack_size), count(*) from movement
      """)
    expect saved == [["0", "10", "2"]] or saved == [["1", "100", "6"]]
    expect keyed.resize("box", 100, "2026-01-01").int_at("rebooked") == 2
    expect store.entries().size == 6
  })
}
