// Items and their codes, and that their books are kept apart.
import json
import keys
import server/scenarios
import /src/main { server_keys, with_server }
import ./calls { add_account }
import ./replies { columns }
import ./setups { with_mistake, with_store, with_three_items }

with scenarios
with Keys, keys.KeyChecks = server_keys()

test "a supervisor adds items, each with a code of its own" {
  with_server(() => {
    (clerk, supervisor) = (add_account("carl", :clerk), add_account("sue", :supervisor))
    screws = `{"code":"M6","name":"M6 screw"}`
    expect clerk.post("/items", screws).status() == 403
    expect supervisor.post("/items", screws).status() == 201
    expect supervisor.post("/items", screws).text_at("code") == "code_taken"
    expect supervisor.post("/items", `{"code":"M8","name":"M8 screw"}`).status() == 201
    expect clerk.get("/items").int_at("items.size") == 2
    expect clerk.get("/items?code=M8").text_at("items.0.name") == "M8 screw"
  })
}

test "codes are taken as typed, and an empty one lists every item" {
  with_store(store => {
    for code in ["M7", "m7", "M7 "] {
      body = json.object().put("code", code).put("name", "screw").finish()
      expect store.supervisor.post("/items", body).status() == 201
    }

    expect columns(store.clerk.get("/items?code=M7"), ["id", "code"]) == ["2 M7"]
    expect store.clerk.get("/items?code=").body == store.clerk.get("/items").body
  })
}

test "an item's books have nothing from the items before and after it" {
  with_three_items(store => {
    expect columns(store.clerk.get("/items/2/pack-sizes"), ["pieces"]) == ["200"]
    expect columns(store.clerk.get("/items/2/movements"), ["change"]) == ["1", "-1", "200"]
    expect columns(store.clerk.get("/items/2/counts"), ["id", "gap"]) == ["6 800"]
    expect columns(store.clerk.get("/items/2/corrections"), ["count_id", "gap_after"]) == ["6 800"]
    expect store.clerk.get("/items/2/stock").body == `{"pieces":200,"value":2.00}`
    expect columns(store.clerk.get("/discrepancies"), ["item_id", "gap"])
      == ["1 900", "2 800", "3 700"]
    expect columns(store.clerk.get("/items?code=M2"), ["id"]) == ["2"]

    expect store.issue("2027-01-20", 1, "box").int_at("change") == -200
    expect store.clerk.get("/counts/6/proposals").int_at("proposals.0.before.total_gap") == 1000
    for missing in [0, 4] {
      expect store.of_item(missing).issue("2027-01-20", 1, "box").status() == 404
    }

    // This id is a movement's, and lies between those of two counts.
    expect store.void(5).status() == 404
  })
}

test "one item's count says nothing about another's movements" {
  with_mistake(store => {
    other = store.add_item("M8").count("2027-02-26", 1188)
    id = other.int_at("id")
    expect other.int_at("book_pieces") == 0
    expect store.clerk.get("/counts/{id}/proposals").int_at("proposals.size") == 0
    expect store.correct(id, 3, "box", 1200).text_at("code") == "not_correctable"
    expect store.clerk.get("/discrepancies").int_at("items.size") == 2
    expect store.clerk.get("/counts/5/proposals").int_at("proposals.0.after.total_gap") == 0
  })
}
