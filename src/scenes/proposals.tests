// The corrections that are proposed for a count.
import keys
import server/scenarios
import /src/main { server_keys }
import ./replies { columns }
import ./setups { with_mistake, with_store }

with scenarios
with Keys, keys.KeyChecks = server_keys()

test "a proposal uses the box size of the movement's date, and shows its effect" {
  with_mistake(store => {
    expect store.add_pack("box", 50, "2027-01-21").status() == 201
    found = store.clerk.get("/counts/5/proposals")
    expect found.int_at("gap") == 1188 and found.int_at("proposals.size") == 1
    expect found.json_at("proposals.0")
      == [
        `{"movement_id":3,"unit":"box","pieces":1200,"price_per_piece":0.050000,`,
        `"booked":{"kind":"receipt","date":"2027-01-20","quantity":12,"unit":"piece","pieces":12,`,
        `"price_per_piece":5.000000},"usual":{"pieces":1000,"price_per_piece":0.050000},`,
        `"score":98.81,"score_from":{"gap":30.00,"all_counts":30.00,"price":25.00,"quantity":13.81},`,
        `"before":{"gap":1188,"total_gap":1188,"disagreeing_counts":1,`,
        `"stock":{"pieces":2,"value":10.00}},`,
        `"after":{"gap":0,"total_gap":0,"disagreeing_counts":0,`,
        `"stock":{"pieces":1190,"value":59.50}},"value_change":49.50}`,
      ].join("")
  })
}

test "a shortage is a discrepancy too, and its proposal shows the entry as it was typed" {
  with_store(store => {
    for pieces in [3, 5] { _ = store.receive("2027-02-01", pieces, "piece", pieces) }
    _ = store.receive("2027-02-02", 4, "box", 4)
    _ = store.count("2027-02-03", 12)
    expect columns(store.clerk.get("/discrepancies"), ["id", "gap"]) == ["4 -396"]

    found = store.clerk.get("/counts/4/proposals")
    expect found.json_at("proposals.0.booked")
      == [
        `{"kind":"receipt","date":"2027-02-02","quantity":4,"unit":"box","pieces":400,`,
        `"price_per_piece":0.010000}`,
      ].join("")
    expect found.json_at("proposals.0.usual") == `{"pieces":4,"price_per_piece":1.000000}`
  })
}

test "a movement that was entered after the count, on its day, isn't a suspect" {
  with_mistake(store => {
    _ = store.receive("2027-02-26", 12, "piece", 60)
    found = store.clerk.get("/counts/5/proposals")
    expect found.int_at("gap") == 1188 and found.int_at("proposals.size") == 1
  })
}

test "a count that was copied from the books hides the mistake until it's made void" {
  with_mistake(store => {
    copied = store.count("2027-01-31", 112).int_at("id")
    expect store.clerk.get("/counts/5/proposals").int_at("proposals.size") == 0
    _ = store.void(copied)
    expect store.clerk.get("/counts/5/proposals").int_at("proposals.size") == 1
    expect store.clerk.get("/counts/{copied}/proposals").text_at("code") == "count_is_void"
    expect store.clerk.get("/counts/99/proposals").status() == 404
  })
}
