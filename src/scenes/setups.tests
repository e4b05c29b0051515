// The books that scenes on several subjects begin with. Today is 2027-03-01.
import /src/main { with_server }
import ./calls { Store, add_account }

// Has item 1, a screw that has come in boxes of that size since that date.
pub fn with_box_of(pieces: Int, from: Str, scene: fn(Store)) {
  with_server(() => {
    store = Store {
      clerk: add_account("carl", :clerk),
      supervisor: add_account("sue", :supervisor),
    }

    expect store.add_item("M6").item == 1
    expect store.add_pack("box", pieces, from).status() == 201
    scene(store)
  })
}

pub fn with_store(scene: fn(Store)) { with_box_of(100, "2027-01-01", scene) }

// Movement 3 is twelve boxes that were typed as twelve screws, and count 5 finds them.
pub fn with_mistake(scene: fn(Store)) {
  with_store(store => {
    _ = store.receive("2027-01-05", 10, "box", 50)
    _ = store.issue("2027-01-12", 900, "piece")
    expect store.receive("2027-01-20", 12, "piece", 60).int_at("id") == 3
    _ = store.issue("2027-02-03", 110, "piece")
    expect store.count("2027-02-26", 1190).int_at("id") == 5
    scene(store)
  })
}

// The box really holds 100.
pub fn with_mistyped_box(scene: fn(Store)) {
  with_box_of(10, "2026-01-01", store => {
    _ = store.receive("2026-01-05", 10, "box", 50)
    _ = store.issue("2026-02-01", 8, "box")
    expect store.count("2026-03-01", 200).int_at("gap") == 180
    scene(store)
  })
}

// Entry 1 is 1,000 pieces for 50.00.
pub fn with_ten_boxes(scene: fn(Store)) {
  with_box_of(100, "2026-01-01", store => {
    _ = store.receive("2026-01-05", 10, "box", 50)
    scene(store)
  })
}

// Count 3 is 60 short.
pub fn with_loss(scene: fn(Store)) {
  with_ten_boxes(store => {
    _ = store.issue("2026-02-01", 300, "piece")
    expect store.count("2026-03-31", 640).int_at("id") == 3
    scene(store)
  })
}

// Adds an item that has one of everything, and whose boxes hold 100 times its id. Its pack size has
// that id too.
fn add_corrected_item(people: Store, id: Int) {
  store = people.add_item("M{id}")
  expect store.item == id and store.add_pack("box", 100 * id, "2027-01-0{id}").int_at("id") == id
  wrong = store.receive("2027-01-20", 1, "piece", id).int_at("id")
  count = store.count("2027-01-21", 1000).int_at("id")
  expect store.correct(count, wrong, "box", 100 * id).status() == 201
}

// One supervisor does everything, and the scene works on item 2.
pub fn with_three_items(scene: fn(Store)) {
  with_server(() => {
    sue = add_account("sue", :supervisor)
    store = Store { clerk: sue, supervisor: sue, item: 2 }
    for id in 1..=3 { add_corrected_item(store, id) }
    scene(store)
  })
}
