// These tests run the real server beside an empty database, on a simulated network and clock.
import json
import keys { FakeKeys }
import tasks
import server/db { Schema }
import server/scenarios {
  Reply, TestClient, anonymous, as_user, becomes_true, day, kill, start, wait,
}
import server/test_db

with scenarios

const admin_token: Str = "the admin's token for tests"

// The test database accepts any client, so its password is empty.
with Keys, KeyChecks =
  FakeKeys.with_keys([("DATABASE_URL", "".bytes), ("ADMIN_TOKEN", admin_token.bytes)])

fn with_server(scene: fn()) { test_db.run(main, database.Migrations.steps, scene) }

fn with_token(name: Str, token: Str) -> TestClient {
  as_user(name).with_header("authorization", "Bearer {token}")
}

fn admin() -> TestClient { with_token("admin", admin_token) }

fn add_account(name: Str, role: Role) -> TestClient {
  body = json.object().put("name", name).put("role", role).finish()
  id = admin().post("/accounts", body).int_at("id")
  with_token(name, admin().post("/accounts/{id}/token", "").text_at("token"))
}

test "only an admin hands out tokens, and a new token ends the last one" {
  with_server(() => {
    sue = add_account("sue", :supervisor)
    expect sue.get("/items").status() == 200 and anonymous().get("/items").status() == 401
    expect sue.post("/accounts", `{"name":"eve","role":"admin"}`).status() == 403
    expect sue.post("/accounts/2/token", "").status() == 403
    expect admin().post("/accounts/2/token", "").status() == 201
    expect sue.get("/items").status() == 401
  })
}

test "a supervisor adds items, each with a code of its own" {
  with_server(() => {
    (clerk, supervisor) = (add_account("carl", :clerk), add_account("sue", :supervisor))
    screws = `{"code":"M6","name":"M6 screw"}`
    expect clerk.post("/items", screws).status() == 403
    expect supervisor.post("/items", screws).status() == 201
    expect supervisor.post("/items", screws).text_at("code") == "code_taken"
    expect supervisor.post("/items", `{"code":"M8","name":"M8 screw"}`).status() == 201
    expect clerk.get("/items").int_at("items.size") == 2
    expect clerk.get("/items?code=M8").text_at("items.0.name") == "M8 screw"
  })
}

// Has item 1, a screw that has come in boxes of 100 since the start of 2027. Today is 2027-03-01.
data Store { clerk: TestClient, supervisor: TestClient }

fn with_store(scene: fn(Store)) {
  with_server(() => {
    store = Store {
      clerk: add_account("carl", :clerk),
      supervisor: add_account("sue", :supervisor),
    }

    expect store.supervisor.post("/items", `{"code":"M6","name":"M6 screw"}`).int_at("id") == 1
    expect add_pack(store.supervisor, "box", 100, "2027-01-01").status() == 201
    scene(store)
  })
}

fn add_pack(client: TestClient, unit: Str, pieces: Int, from: Str) -> Reply {
  body = json.object().put("unit", unit).put("pieces", pieces).put("valid_from", from)
  client.post("/items/1/pack-sizes", body.finish())
}

test "a supervisor keeps each unit's sizes over time" {
  with_store(store => {
    id = add_pack(store.supervisor, "box", 50, "2026-06-01").int_at("id")
    listed = store.clerk.get("/items/1/pack-sizes")
    expect listed.int_at("items.0.pieces") == 50 and listed.int_at("items.1.pieces") == 100

    expect add_pack(store.clerk, "bag", 10, "2027-01-01").status() == 403
    expect store.clerk.delete("/items/1/pack-sizes/{id}").status() == 403
    expect store.supervisor.delete("/items/1/pack-sizes/{id}").status() == 204
    expect store.clerk.get("/items/1/pack-sizes").int_at("items.size") == 1
    expect store.clerk.get("/items/2/pack-sizes").status() == 404
  })
}

test "a pack size that would be ambiguous or meaningless is refused" {
  with_store(store => {
    expect add_pack(store.supervisor, "box", 50, "2027-01-01").text_at("code") == "date_taken"
    expect add_pack(store.supervisor, "piece", 2, "2027-01-01").text_at("code") == "not_a_pack"
    expect add_pack(store.supervisor, "Box", 50, "2027-01-02").status() == 400
    expect add_pack(store.supervisor, "box", 0, "2027-01-02").status() == 400
    expect add_pack(store.supervisor, "box", 50, "0000-01-02").status() == 400
  })
}
