// Generated books, for comparing an item that was mended with one that was right at first.
import ./calls { Store }
import ./setups { with_box_of }

pub type Few = Int where 1 <= it <= 9
pub data Delivery { day: Few, quantity: Few, is_in_boxes: Bool, is_taken_out: Bool }

// Has two items with boxes of 10. A scene mends the first, and gets the second right from the
// start.
pub fn with_twin_items(scene: fn(Store, Store)) {
  with_box_of(10, "2026-01-01", store => {
    right = store.add_item("M8")
    expect right.add_pack("box", 10, "2026-01-01").status() == 201
    scene(store, right)
  })
}

// Books the movements of a shelf that's never overdrawn, by the day, and counts it after each.
pub fn keep_shelf(store: Store, deliveries: [Delivery], box_on: fn(Int) -> Int) {
  var shelf = 0
  for next in deliveries.sorted_by(each => each.day) {
    (unit, size) = if next.is_in_boxes { ("box", box_on(next.day)) } else { ("piece", 1) }
    date = "2026-01-0{next.day}"
    is_issue = next.is_taken_out and next.quantity * size <= shelf
    shelf += next.quantity * if is_issue { -size } else { size }
    booked = if is_issue {
      store.issue(date, next.quantity, unit)
    } else {
      store.receive(date, next.quantity, unit, next.day)
    }

    expect booked.status() == 201
    _ = store.count(date, shelf)
  }
}
