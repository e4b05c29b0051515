// Generated books, for comparing an item that was mended with one that was right at first.
import json
import ./calls { admin, movement }

pub type Few = Int where 1 <= it <= 9
pub data Delivery { day: Few, quantity: Few, is_in_boxes: Bool, is_taken_out: Bool }

// Books the movements of a shelf that's never overdrawn, by the day, and counts it after each.
pub fn keep_shelf(item: Str, deliveries: [Delivery], box_on: fn(Int) -> Int) {
  var shelf = 0
  for next in deliveries.sorted_by(each => each.day) {
    (unit, size) = if next.is_in_boxes { ("box", box_on(next.day)) } else { ("piece", 1) }
    date = "2026-01-0{next.day}"
    is_issue = next.is_taken_out and next.quantity * size <= shelf
    shelf += next.quantity * if is_issue { -size } else { size }
    body = if is_issue {
      movement("issue", date, next.quantity, unit)
    } else {
      movement("receipt", date, next.quantity, unit).put("total_paid", next.day)
    }

    expect admin().post("{item}/movements", body.finish()).status() == 201
    _ = admin().post("{item}/counts", json.object().put("date", date).put("pieces", shelf).finish())
  }
}
