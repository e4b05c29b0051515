// An item's pack sizes over time.
import keys
import tasks
import server/scenarios
import /src/main { server_keys }
import ./calls { Store, refusal_of }
import ./replies { columns }
import ./setups { with_store, with_three_items }

with scenarios
with Keys, keys.KeyChecks = server_keys()

test "a supervisor keeps each unit's sizes over time" {
  with_store(store => {
    id = store.add_pack("box", 50, "2026-06-01").int_at("id")
    listed = store.clerk.get("/items/1/pack-sizes")
    expect listed.int_at("items.0.pieces") == 50 and listed.int_at("items.1.pieces") == 100

    expect store.sent_by(store.clerk).add_pack("bag", 10, "2027-01-01").status() == 403
    expect store.clerk.delete("/items/1/pack-sizes/{id}").status() == 403
    expect store.supervisor.delete("/items/1/pack-sizes/{id}").status() == 204
    expect store.clerk.get("/items/1/pack-sizes").int_at("items.size") == 1
    expect store.clerk.get("/items/2/pack-sizes").status() == 404
  })
}

test "a pack size that would be ambiguous or meaningless is refused" {
  with_store(store => {
    expect store.add_pack("box", 50, "2027-01-01").text_at("code") == "date_taken"
    expect store.add_pack("piece", 2, "2027-01-01").text_at("code") == "not_a_pack"
    expect store.add_pack("Box", 50, "2027-01-02").status() == 400
    expect store.add_pack("box", 0, "2027-01-02").status() == 400
    expect store.add_pack("box", 50, "0000-01-02").status() == 400
  })
}

test "a pack size can only be removed through its own item" {
  with_three_items(store => {
    id = store.add_pack("bag", 10, "2027-01-01").int_at("id")
    for other in [1, 3] {
      expect store.supervisor.delete("/items/{other}/pack-sizes/{id}").status() == 404
    }

    expect store.add_pack("tin", 10, "2027-01-01").status() == 201
    expect store.supervisor.delete("/items/2/pack-sizes/{id}").status() == 204
    expect columns(store.clerk.get("/items/2/pack-sizes"), ["unit"]) == ["box", "tin"]
  })
}

test "a pack size can't be changed underneath a booked movement" {
  with_store(store => {
    expect store.receive("2027-02-10", 12, "box", 60).status() == 201
    expect store.add_pack("box", 50, "2027-02-10").status() == 409
    expect store.supervisor.delete("/items/1/pack-sizes/1").status() == 409
    expect store.add_pack("box", 50, "2027-02-11").status() == 201
    expect store.add_pack("box", 200, "2026-01-01").status() == 201
    expect store.supervisor.delete("/items/1/pack-sizes/1").status() == 409
  })
}

// Has five boxes from 2027-02-10 that were corrected to pieces, so no entry in boxes stands.
fn with_reversed_boxes(scene: fn(Store)) {
  with_store(store => {
    _ = store.receive("2027-02-10", 5, "box", 1)
    _ = store.count("2027-02-11", 5)
    expect store.correct(2, 1, "piece", 5).status() == 201
    scene(store)
  })
}

test "a pack size can't be added or removed underneath a reversed entry either" {
  with_reversed_boxes(store => {
    expect store.add_pack("box", 50, "2027-02-10").body
      == `{"error":"That would change the pack size of a movement that's already booked."}`
    expect store.supervisor.delete("/items/1/pack-sizes/1").status() == 409

    // None of these changes the size on the entry's date.
    for (unit, pieces, from) in [("bag", 5, "01-01"), ("box", 50, "02-11"), ("box", 100, "02-10")] {
      expect store.add_pack(unit, pieces, "2027-{from}").status() == 201
    }

    between = store.add_pack("box", 50, "2027-02-09").int_at("id")
    latest = between - 1
    expect store.supervisor.delete("/items/1/pack-sizes/{latest}").status() == 409
    for id in [between, latest] {
      expect store.supervisor.delete("/items/1/pack-sizes/{id}").status() == 204
    }
  })
}

test "the database only holds the entries that stand to the size in force" {
  with_reversed_boxes(store => {
    expect refusal_of("update pack_size set pieces = 50") == "accepted"
    expect store.issue("2027-02-12", 1, "box").int_at("pack_size") == 50
    expect refusal_of("update pack_size set pieces = 100").contains("pack size")
    expect refusal_of("delete from pack_size").contains("pack size")
  })
}

test "when a receipt races a new pack size, it gets that size or the size is refused" {
  with_store(store => {
    replies = tasks.map_index(2, task => {
      if task == 0 { return store.receive("2027-02-10", 12, "box", 60) }
      store.add_pack("box", 50, "2027-02-01")
    })

    expect (replies[0].int_at("change"), replies[1].status()) is (600, 201) | (1200, 409)
  })
}
