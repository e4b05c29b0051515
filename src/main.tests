// Runs the real server beside an empty database, on a simulated network and clock. The tests here
// try every route at once, and those in scenes/ take one subject each.
import json
import keys { FakeKeys }
import sql
import server/access_test { Customer }
import server/db { Schema }
import server/request_search
import server/scenarios
import server/test_db
import ./scenes/calls {
  add_account, approve, cancellation_of, movement, request_for, size_of, undo, write_off,
}

with scenarios
with Keys, KeyChecks = server_keys()

pub const admin_token: Str = "the admin's token for tests"

// The test database accepts any client, so its password is empty.
pub fn server_keys() -> FakeKeys {
  FakeKeys.with_keys([("DATABASE_URL", "".bytes), ("ADMIN_TOKEN", admin_token.bytes)])
}

pub fn with_server(scene: fn()) { with_old_database(database.Migrations.steps.size, [], scene) }

// Starts the server on a database that has had that many migrations, and then those rows.
pub fn with_old_database(steps: Size, inserts: [Sql], scene: fn()) {
  test_db.run(main, database.Migrations.steps[..steps], inserts: inserts, scene)
}

// Everyone works in one store, so a "customer" here is a shift: a person in each role, and an item
// whose books have been through every kind of write.
fn set_up_shift(name: Str) -> Customer {
  boss = add_account("{name}-admin", :admin)
  supervisor = add_account("{name}-supervisor", :supervisor)
  clerk = add_account("{name}-clerk", :clerk)

  added = supervisor.post("/items", json.object().put("code", name).put("name", name).finish())
  item = "/items/{added.int_at("id")}"
  for (unit, pieces) in [("box", 100), ("bag", 10), ("tin", 5)] {
    size = json.object().put("unit", unit).put("pieces", pieces).put("valid_from", "2027-01-01")
    _ = supervisor.post("{item}/pack-sizes", size.finish())
  }

  receipt = movement("receipt", "2027-01-20", 12, "piece").put("total_paid", 60)
  wrong = clerk.post("{item}/movements", receipt.put("reference", name).finish()).int_at("id")
  _ = clerk.post("{item}/movements", movement("issue", "2027-01-20", 2, "piece").finish())

  // These stay uncorrected, so that the approval below also works with another entry's id.
  twin = movement("receipt", "2027-01-20", 12, "piece").put("total_paid", 60).finish()
  for _ in 0..3 { _ = clerk.post("{item}/movements", twin) }

  count = clerk.post("{item}/counts", `{"date":"2027-01-21","pieces":1200}`).int_at("id")
  miscount = clerk.post("{item}/counts", `{"date":"2027-01-22","pieces":12}`).int_at("id")
  _ = supervisor.post("/counts/{miscount}/void", "")
  expect approve(supervisor, count, wrong, "bag", 120).status() == 201
  _ = clerk.get("/counts/{count}/proposals")
  _ = clerk.post("{item}/movements", movement("issue", "2027-01-23", 1, "tin").finish())
  shown = size_of("tin", 3, "2027-01-01").put("preview", true)
  expect supervisor.post("{item}/resizes", shown.finish()).status() == 200
  resized = supervisor.post("{item}/resizes", size_of("tin", 4, "2027-01-01").finish())
  expect resized.int_at("rebooked") == 1

  stray = clerk.post("{item}/movements", twin).int_at("id")
  expect supervisor.post("{item}/cancellations", cancellation_of(stray).finish()).status() == 201
  mended = movement("issue", "2027-01-20", 1, "piece").put("in_place_of", stray).finish()
  expect clerk.post("{item}/movements", mended).status() == 201

  // Opening stock is written off before the rest, so that those entries stay open.
  for on in 1..=3 {
    opening = json.object().put("date", "2027-01-0{on}").put("pieces", on).finish()
    id = clerk.post("{item}/counts", opening).int_at("id")
    saved = write_off(supervisor, id, request_for(1, 1)).int_at("id")
    if on == 3 { expect undo(supervisor, saved).status() == 200 }
  }

  // A second discrepancy gives that list a second page.
  spare =
    supervisor.post("/items", json.object().put("code", "{name}-2").put("name", name).finish())
  _ = clerk.post("/items/{spare.int_at("id")}/counts", `{"date":"2027-01-21","pieces":1}`)
  _ = clerk.get("/discrepancies?after={clerk.get("/discrepancies?limit=1").text_at("next")}")

  Customer {
    people: [boss, supervisor, clerk],
    refused: [
      (clerk, "POST PUT PATCH DELETE /* except /items/:item_id/movements /items/:item_id/counts"),
      (clerk, "/accounts/*"),
      (supervisor, "/accounts/*"),
    ],
    never_changes: [
      ([clerk], "select id from correction"),
      ([clerk], "select id from resize"),
      ([clerk], "select id from cancellation"),
      ([clerk], "select id, undone_by from write_off"),
      ([clerk], "select id from stock_count where voided_by is not null"),
    ],
  }
}

test "each route refuses strangers, and those whose role is too low" {
  set_time_limit(5m)
  access_test.run(with_server, set_up_shift, [:shared("/*")], read_rows: test_db.rows)
}

// All 128 of `request_search.Seed` take about five minutes.
type SearchSeed = u8 where it < 4

test "no request gets a 500, or breaks a rule of the database" (seed: SearchSeed) {
  set_time_limit(5m)
  request_search.run(with_server, seed, set_up_shift)
}
