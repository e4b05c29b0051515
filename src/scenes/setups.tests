// The books that scenes on several subjects begin with. Today is 2027-03-01.
import json
import server/scenarios { TestClient }
import /src/main { with_server }
import ./calls { Store, add_account, add_pack, approve, movement }

pub fn with_box_of(pieces: Int, from: Str, scene: fn(Store)) {
  with_server(() => {
    store = Store {
      clerk: add_account("carl", :clerk),
      supervisor: add_account("sue", :supervisor),
    }

    expect store.supervisor.post("/items", `{"code":"M6","name":"M6 screw"}`).int_at("id") == 1
    expect add_pack(store.supervisor, "box", pieces, from).status() == 201
    scene(store)
  })
}

pub fn with_store(scene: fn(Store)) { with_box_of(100, "2027-01-01", scene) }

// Movement 3 is twelve boxes that were typed as twelve screws, and count 5 finds them.
pub fn with_mistake(scene: fn(Store)) {
  with_store(store => {
    _ = store.receive("2027-01-05", 10, "box", 50)
    _ = store.issue("2027-01-12", 900, "piece")
    expect store.receive("2027-01-20", 12, "piece", 60).int_at("id") == 3
    _ = store.issue("2027-02-03", 110, "piece")
    expect store.count("2027-02-26", 1190).int_at("id") == 5
    scene(store)
  })
}

// The box really holds 100.
pub fn with_mistyped_box(scene: fn(Store)) {
  with_box_of(10, "2026-01-01", store => {
    _ = store.receive("2026-01-05", 10, "box", 50)
    _ = store.issue("2026-02-01", 8, "box")
    expect store.count("2026-03-01", 200).int_at("gap") == 180
    scene(store)
  })
}

// Entry 1 is 1,000 pieces for 50.00.
pub fn with_ten_boxes(scene: fn(Store)) {
  with_box_of(100, "2026-01-01", store => {
    _ = store.receive("2026-01-05", 10, "box", 50)
    scene(store)
  })
}

// Count 3 is 60 short.
pub fn with_loss(scene: fn(Store)) {
  with_ten_boxes(store => {
    _ = store.issue("2026-02-01", 300, "piece")
    expect store.count("2026-03-31", 640).int_at("id") == 3
    scene(store)
  })
}

// Adds an item that has one of everything, and whose boxes hold 100 times its id. Its pack size has
// that id too.
pub fn add_corrected_item(supervisor: TestClient, id: Int) {
  item = json.object().put("code", "M{id}").put("name", "screw")
  expect supervisor.post("/items", item.finish()).int_at("id") == id
  size = json.object().put("unit", "box").put("pieces", 100 * id).put("valid_from", "2027-01-0{id}")
  expect supervisor.post("/items/{id}/pack-sizes", size.finish()).int_at("id") == id

  receipt = movement("receipt", "2027-01-20", 1, "piece").put("total_paid", id)
  wrong = supervisor.post("/items/{id}/movements", receipt.finish()).int_at("id")
  count = supervisor.post("/items/{id}/counts", `{"date":"2027-01-21","pieces":1000}`).int_at("id")
  expect approve(supervisor, count, wrong, "box", 100 * id).status() == 201
}

pub fn with_three_items(scene: fn(TestClient)) {
  with_server(() => {
    supervisor = add_account("sue", :supervisor)
    for id in 1..=3 { add_corrected_item(supervisor, id) }
    scene(supervisor)
  })
}
