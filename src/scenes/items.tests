// Items and their codes, and that their books are kept apart.
import keys
import server/scenarios
import /src/main { server_keys, with_server }
import ./calls { add_account, approve, movement }
import ./replies { columns }
import ./setups { with_mistake, with_three_items }

with scenarios
with Keys, keys.KeyChecks = server_keys()

test "a supervisor adds items, each with a code of its own" {
  with_server(() => {
    (clerk, supervisor) = (add_account("carl", :clerk), add_account("sue", :supervisor))
    screws = `{"code":"M6","name":"M6 screw"}`
    expect clerk.post("/items", screws).status() == 403
    expect supervisor.post("/items", screws).status() == 201
    expect supervisor.post("/items", screws).text_at("code") == "code_taken"
    expect supervisor.post("/items", `{"code":"M8","name":"M8 screw"}`).status() == 201
    expect clerk.get("/items").int_at("items.size") == 2
    expect clerk.get("/items?code=M8").text_at("items.0.name") == "M8 screw"
  })
}

test "an item's books have nothing from the items before and after it" {
  with_three_items(sue => {
    expect columns(sue.get("/items/2/pack-sizes"), ["pieces"]) == ["200"]
    expect columns(sue.get("/items/2/movements"), ["change"]) == ["1", "-1", "200"]
    expect columns(sue.get("/items/2/counts"), ["id", "gap"]) == ["6 800"]
    expect columns(sue.get("/items/2/corrections"), ["count_id", "gap_after"]) == ["6 800"]
    expect sue.get("/items/2/stock").body == `{"pieces":200,"value":2.00}`
    expect columns(sue.get("/discrepancies"), ["item_id", "gap"]) == ["1 900", "2 800", "3 700"]
    expect columns(sue.get("/items?code=M2"), ["id"]) == ["2"]

    issue = movement("issue", "2027-01-20", 1, "box").finish()
    expect sue.post("/items/2/movements", issue).int_at("change") == -200
    expect sue.get("/counts/6/proposals").int_at("proposals.0.before.total_gap") == 1000
    for missing in [0, 4] {
      expect sue.post("/items/{missing}/movements", issue).status() == 404
    }

    // This id is a movement's, and lies between those of two counts.
    expect sue.post("/counts/5/void", "").status() == 404
  })
}

test "one item's count says nothing about another's movements" {
  with_mistake(store => {
    _ = store.supervisor.post("/items", `{"code":"M8","name":"M8 screw"}`)
    other = store.clerk.post("/items/2/counts", `{"date":"2027-02-26","pieces":1188}`)
    id = other.int_at("id")
    expect other.int_at("book_pieces") == 0
    expect store.clerk.get("/counts/{id}/proposals").int_at("proposals.size") == 0
    expect approve(store.supervisor, id, 3, "box", 1200).text_at("code") == "not_correctable"
    expect store.clerk.get("/discrepancies").int_at("items.size") == 2
    expect store.clerk.get("/counts/5/proposals").int_at("proposals.0.after.total_gap") == 0
  })
}
