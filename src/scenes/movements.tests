// Receipts and issues, and the stock that they leave.
import keys
import sql
import server/scenarios
import /src/main { server_keys }
import ./calls { movement_body, refusal_of }
import ./setups { with_store }

with scenarios
with Keys, keys.KeyChecks = server_keys()

test "a movement is converted by the size on its own date, and listed by that date" {
  with_store(store => {
    expect store.add_pack("box", 50, "2027-02-01").status() == 201
    expect store.issue("2027-02-01", 2, "box").int_at("change") == -100
    expect store.receive("2027-01-31", 12, "box", 60).int_at("change") == 1200
    expect store.receive("2026-12-31", 12, "box", 60).text_at("code") == "no_pack_size"

    listed = store.clerk.get("/items/1/movements")
    expect listed.int_at("items.size") == 2 and listed.text_at("items.0.kind") == "receipt"
    expect listed.int_at("items.0.booked_by") == 2
  })
}

test "a movement that can't be right is refused" {
  with_store(store => {
    expect store.issue("2027-03-02", 1, "piece").status() == 201
    expect store.issue("2027-03-03", 1, "piece").text_at("code") == "future_date"
    expect store.issue("2027-02-01", 0, "piece").status() == 400
    expect store.issue("2027-02-01", 10_000_001, "box").text_at("code") == "too_many_pieces"
    expect store.receive("2027-02-01", 1, "box", -1).status() == 400

    unpriced = movement_body("receipt", "2027-02-01", 1, "box")
    priced = movement_body("issue", "2027-02-01", 1, "box").put("total_paid", 5)
    for body in [unpriced, priced] { expect store.book(body).text_at("code") == "bad_price" }
  })
}

test "money, pieces and counts are accepted up to their limits, and no further" {
  with_store(store => {
    billion = 1_000_000_000
    expect store.receive("2027-02-01", billion, "piece", billion).status() == 201
    expect store.receive("2027-02-01", billion + 1, "piece", 1).status() == 400
    expect store.receive("2027-02-01", 1, "piece", billion + 1).status() == 400
    expect store.count("2027-02-01", 1000 * billion).int_at("gap") == 999 * billion
    expect store.count("2027-02-01", 1000 * billion + 1).status() == 400

    half_cent =
      `{"kind":"receipt","date":"2027-02-01","quantity":1,"unit":"box","total_paid":1.005}`
    expect store.clerk.post("/items/1/movements", half_cent).status() == 400
  })
}

test "stock is valued in the order of the movements' dates, whenever they were entered" {
  with_store(store => {
    _ = store.receive("2027-02-01", 1, "box", 30)
    _ = store.issue("2027-02-02", 150, "piece")
    _ = store.receive("2027-01-01", 1, "box", 10)
    expect store.clerk.get("/items/1/stock").body == `{"pieces":50,"value":15.00}`
    expect store.clerk.get("/items/2/stock").status() == 404
  })
}

fn issue_of_one_box(size: Int, change: Int) -> sql.Statement {
  """
    insert into movement (item_id, kind, date, quantity, unit, pack_size, change, booked_by)
    values (1, 'issue', '2027-02-11', 1, 'box', {size}, {change}, 1)
    """
}

test "the database refuses to change or delete an entry, or to take a wrong conversion" {
  with_store(store => {
    expect store.receive("2027-02-10", 12, "box", 60).status() == 201
    expect refusal_of("update movement set reference = 'edited'").contains("movement_is_final")
    expect refusal_of("delete from movement").contains("movement_is_kept")
    expect refusal_of(issue_of_one_box(99, -99)).contains("pack size")
    expect refusal_of(issue_of_one_box(100, -99)).contains("converted_exactly")
    expect refusal_of(issue_of_one_box(100, -100)) == "accepted"
  })
}
