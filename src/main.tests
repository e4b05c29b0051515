// Runs the real server beside an empty database, on a simulated network and clock. The tests here
// try every route at once, and those in scenes/ take one subject each.
import keys { FakeKeys }
import sql
import server/access_test { Customer }
import server/db { Schema }
import server/request_search
import server/scenarios
import server/test_db
import ./scenes/calls { Store, add_account }

with scenarios
with Keys, KeyChecks = server_keys()

pub const admin_token: Str = "the admin's token for tests"

// The test database accepts any client, so its password is empty.
pub fn server_keys() -> FakeKeys {
  FakeKeys.with_keys([("DATABASE_URL", "".bytes), ("ADMIN_TOKEN", admin_token.bytes)])
}

pub fn with_server(scene: fn()) { with_old_database(database.Migrations.steps.size, [], scene) }

// Starts the server on a database that has had that many migrations, and then those rows.
pub fn with_old_database(steps: Size, inserts: [Sql], scene: fn()) {
  test_db.run(main, database.Migrations.steps[..steps], inserts: inserts, scene)
}

// Everyone works in one store, so a "customer" here is a shift: a person in each role, and an item
// whose books have been through every kind of write.
fn set_up_shift(name: Str) -> Customer {
  boss = add_account("{name}-admin", :admin)
  supervisor = add_account("{name}-supervisor", :supervisor)
  clerk = add_account("{name}-clerk", :clerk)

  store = Store { clerk, supervisor }.add_item(name)
  for (unit, pieces) in [("box", 100), ("bag", 10), ("tin", 5)] {
    _ = store.add_pack(unit, pieces, "2027-01-01")
  }

  wrong = store.receive("2027-01-20", 12, "piece", 60, reference: name).int_at("id")
  _ = store.issue("2027-01-20", 2, "piece")

  // These stay uncorrected, so that the approval below also works with another entry's id.
  for _ in 0..3 { _ = store.receive("2027-01-20", 12, "piece", 60) }

  count = store.count("2027-01-21", 1200).int_at("id")
  _ = store.void(store.count("2027-01-22", 12).int_at("id"))
  expect store.correct(count, wrong, "bag", 120).status() == 201
  _ = clerk.get("/counts/{count}/proposals")
  _ = store.issue("2027-01-23", 1, "tin")
  expect store.resize("tin", 3, "2027-01-01", preview: true).status() == 200
  expect store.resize("tin", 4, "2027-01-01").int_at("rebooked") == 1

  stray = store.receive("2027-01-20", 12, "piece", 60).int_at("id")
  expect store.cancel(stray).status() == 201
  expect store.issue("2027-01-20", 1, "piece", in_place_of: stray).status() == 201

  // Opening stock is written off before the rest, so that those entries stay open.
  for on in 1..=3 {
    opening = store.count("2027-01-0{on}", on).int_at("id")
    saved = store.write_off(opening, 1, value: 1).int_at("id")
    if on == 3 { expect store.undo(saved).status() == 200 }
  }

  // A second discrepancy gives that list a second page.
  _ = store.add_item("{name}-2").count("2027-01-21", 1)
  _ = clerk.get("/discrepancies?after={clerk.get("/discrepancies?limit=1").text_at("next")}")

  Customer {
    people: [boss, supervisor, clerk],
    refused: [
      (clerk, "POST PUT PATCH DELETE /* except /items/:item_id/movements /items/:item_id/counts"),
      (clerk, "/accounts/*"),
      (supervisor, "/accounts/*"),
    ],
    never_changes: [
      ([clerk], "select id from correction"),
      ([clerk], "select id from resize"),
      ([clerk], "select id from cancellation"),
      ([clerk], "select id, undone_by from write_off"),
      ([clerk], "select id from stock_count where voided_by is not null"),
    ],
  }
}

test "each route refuses strangers, and those whose role is too low" {
  set_time_limit(5m)
  access_test.run(with_server, set_up_shift, [:shared("/*")], read_rows: test_db.rows)
}

// All 128 of `request_search.Seed` take about five minutes.
type SearchSeed = u8 where it < 4

test "no request gets a 500, or breaks a rule of the database" (seed: SearchSeed) {
  set_time_limit(5m)
  request_search.run(with_server, seed, set_up_shift)
}
