// Counts, their gaps, and making them void.
import keys
import server/scenarios
import /src/main { server_keys }
import ./calls { admin, refusal_of }
import ./replies { columns }
import ./setups { with_mistake, with_store }

with scenarios
with Keys, keys.KeyChecks = server_keys()

test "a count is compared with the books as they stood when it was taken" {
  with_store(store => {
    _ = store.receive("2027-02-01", 1, "box", 5)
    expect store.count("2027-02-01", 90).int_at("gap") == -10

    _ = store.issue("2027-02-01", 30, "piece")      // Later on the same day.
    _ = store.receive("2027-01-31", 5, "piece", 1)  // Before the count, but entered late.
    listed = store.clerk.get("/items/1/counts")
    expect listed.int_at("items.0.book_pieces") == 105 and listed.int_at("items.0.gap") == -15
    expect store.clerk.get("/items/1/stock").int_at("pieces") == 75

    expect store.count("2027-02-01", -1).status() == 400
    expect store.count("2027-03-03", 1).text_at("code") == "future_date"
  })
}

test "an item is a discrepancy while its latest count that isn't void disagrees" {
  with_store(store => {
    _ = store.receive("2027-02-01", 1, "box", 5)
    _ = store.count("2027-02-10", 100)
    _ = store.count("2027-02-05", 90)
    expect store.clerk.get("/discrepancies").int_at("items.size") == 0

    miscount = store.count("2027-02-10", 1000).int_at("id")
    expect store.clerk.get("/discrepancies").int_at("items.0.id") == miscount

    expect store.sent_by(store.clerk).void(miscount).status() == 403
    expect store.void(miscount).status() == 204
    expect store.clerk.get("/discrepancies").int_at("items.size") == 0
    expect store.clerk.get("/items/1/counts").int_at("items.2.voided_by") == 3
  })
}

test "a history comes 100 at a time" {
  with_store(store => {
    for pieces in 0..=100 { _ = store.count("2027-02-01", pieces) }
    first = store.clerk.get("/items/1/counts")
    expect first.int_at("items.size") == 100
    expect columns(store.clerk.get("/items/1/counts?after={first.text_at("next")}"), ["pieces"])
      == ["100"]
  })
}

test "a count stays void in the name of whoever made it so first, and no other count does" {
  with_store(store => {
    for pieces in [90, 100] { _ = store.count("2027-02-10", pieces) }
    expect store.void(1).status() == 204
    expect store.sent_by(admin()).void(1).status() == 204
    expect store.sent_by(admin()).void(3).status() == 404

    listed = store.clerk.get("/items/1/counts")
    expect listed.int_at("items.0.voided_by") == 3 and listed.int_at("items.0.counted_by") == 2
    expect not listed.json_at("items.1").contains("voided_by")
  })
}

// Gives item 1 that many counts, spread over January and February.
fn add_miscounts(how_many: Int) {
  expect refusal_of("""
    insert into stock_count (item_id, date, pieces, counted_by)
    select 1, date '2027-01-01' + n % 59, 1 + n % 2000, 2 from generate_series(1, {how_many}::int) n
    """)
    == "accepted"
}

test "making a count void leaves room for another, on an item that has as many as it can" {
  with_store(store => {
    add_miscounts(10_000)
    expect store.count("2027-03-01", 0).text_at("code") == "over_quota"
    expect store.void(1).status() == 204
    expect store.count("2027-03-01", 0).status() == 201
    expect store.count("2027-03-01", 0).text_at("code") == "over_quota"
  })
}

test "void counts change no answer but their own list, and stop no write, however many there are" {
  with_mistake(store => {
    without = store.answers()
    add_miscounts(10_000)
    expect refusal_of("update stock_count set voided_by = 3 where id > 5") == "accepted"
    expect store.answers() == without

    expect store.correct(5, 3, "box", 1200).int_at("gap_after") == 0
    expect store.issue("2027-02-27", 90, "piece").status() == 201
    expect store.count("2027-02-27", 1100).status() == 201
  })
}
