// These tests run the real server beside an empty database, on a simulated network and clock.
import json
import keys { FakeKeys }
import tasks
import server/db { Schema }
import server/scenarios {
  Reply, TestClient, anonymous, as_user, becomes_true, day, kill, start, wait,
}
import server/test_db

with scenarios

const admin_token: Str = "the admin's token for tests"

// The test database accepts any client, so its password is empty.
with Keys, KeyChecks =
  FakeKeys.with_keys([("DATABASE_URL", "".bytes), ("ADMIN_TOKEN", admin_token.bytes)])

fn with_server(scene: fn()) { test_db.run(main, database.Migrations.steps, scene) }

fn with_token(name: Str, token: Str) -> TestClient {
  as_user(name).with_header("authorization", "Bearer {token}")
}

fn admin() -> TestClient { with_token("admin", admin_token) }

fn add_account(name: Str, role: Role) -> TestClient {
  body = json.object().put("name", name).put("role", role).finish()
  id = admin().post("/accounts", body).int_at("id")
  with_token(name, admin().post("/accounts/{id}/token", "").text_at("token"))
}

test "only an admin hands out tokens, and a new token ends the last one" {
  with_server(() => {
    sue = add_account("sue", :supervisor)
    expect sue.get("/items").status() == 200 and anonymous().get("/items").status() == 401
    expect sue.post("/accounts", `{"name":"eve","role":"admin"}`).status() == 403
    expect sue.post("/accounts/2/token", "").status() == 403
    expect admin().post("/accounts/2/token", "").status() == 201
    expect sue.get("/items").status() == 401
  })
}

test "a supervisor adds items, each with a code of its own" {
  with_server(() => {
    (clerk, supervisor) = (add_account("carl", :clerk), add_account("sue", :supervisor))
    screws = `{"code":"M6","name":"M6 screw"}`
    expect clerk.post("/items", screws).status() == 403
    expect supervisor.post("/items", screws).status() == 201
    expect supervisor.post("/items", screws).text_at("code") == "code_taken"
    expect supervisor.post("/items", `{"code":"M8","name":"M8 screw"}`).status() == 201
    expect clerk.get("/items").int_at("items.size") == 2
    expect clerk.get("/items?code=M8").text_at("items.0.name") == "M8 screw"
  })
}
