// These tests run the real server beside an empty database, on a simulated network and clock.
import json
import keys { FakeKeys }
import sql
import tasks
import server/access_test { Customer }
import server/db { Schema }
import server/request_search
import server/scenarios {
  Reply, TestClient, anonymous, as_user, becomes_true, day, fill_in_path, kill, served_routes,
  start, wait,
}
import server/test_db
import ./access { Role }
import ./ledger { Money }

with scenarios

const admin_token: Str = "the admin's token for tests"

// The test database accepts any client, so its password is empty.
with Keys, KeyChecks =
  FakeKeys.with_keys([("DATABASE_URL", "".bytes), ("ADMIN_TOKEN", admin_token.bytes)])

fn with_server(scene: fn()) { test_db.run(main, database.Migrations.steps, scene) }

fn with_token(name: Str, token: Str) -> TestClient {
  as_user(name).with_header("authorization", "Bearer {token}")
}

fn admin() -> TestClient { with_token("admin", admin_token) }

fn add_account(name: Str, role: Role) -> TestClient {
  body = json.object().put("name", name).put("role", role).finish()
  id = admin().post("/accounts", body).int_at("id")
  with_token(name, admin().post("/accounts/{id}/token", "").text_at("token"))
}

test "only an admin hands out tokens, and a new token ends the last one" {
  with_server(() => {
    sue = add_account("sue", :supervisor)
    expect sue.get("/items").status() == 200 and anonymous().get("/items").status() == 401
    expect sue.post("/accounts", `{"name":"eve","role":"admin"}`).status() == 403
    expect sue.post("/accounts/2/token", "").status() == 403
    expect admin().post("/accounts/2/token", "").status() == 201
    expect sue.get("/items").status() == 401
  })
}

test "a new token is for that account alone" {
  with_server(() => {
    (ann, _, cy) =
      (add_account("ann", :admin), add_account("bo", :clerk), add_account("cy", :admin))
    bo = with_token("bo", admin().post("/accounts/3/token", "").text_at("token"))
    expect bo.post("/accounts/3/token", "").status() == 403
    for client in [ann, bo, cy] { expect client.get("/items").status() == 200 }
    expect admin().post("/accounts/5/token", "").status() == 404
  })
}

test "an admin sees who has an account, and nobody else does" {
  with_server(() => {
    others = [add_account("carl", :clerk), add_account("sue", :supervisor)]
    expect admin().get("/accounts").json_at("items")
      == [
        `[{"id":1,"name":"admin","role":"admin"},{"id":2,"name":"carl","role":"clerk"},`,
        `{"id":3,"name":"sue","role":"supervisor"}]`,
      ].join("")
    for client in others { expect client.get("/accounts").status() == 403 }
  })
}

// Follows the pages, and returns each row's id.
fn listed_accounts() -> List<Int> {
  var ids = List<Int>(), after = ""
  loop {
    page = admin().get("/accounts?limit=2&after={after}")
    for at in 0..page.int_at("items.size") { ids.push(page.int_at("items.{at}.id")) }
    if not page.contains(`"next":"`) { return ids }
    after = page.text_at("next")
  }
}

test "the list of accounts is enough to lock out whoever a stolen token let in" {
  with_server(() => {
    thief = add_account("eve", :admin)
    var intruders: List<TestClient> = [thief]
    for role in List.filled(each(0..4), each(Role.all)) {
      id = thief.post("/accounts", json.object().put("name", "admin").put("role", role).finish())
        .int_at("id")
      intruders.push(with_token("eve", thief.post("/accounts/{id}/token", "").text_at("token")))
    }

    ids = listed_accounts()
    expect ids == List.filled_by(intruders.size + 1, at => at + 1)
    for id in ids[1..] {
      expect admin().post("/accounts/{id}/token", "").status() == 201
    }

    for intruder in intruders { expect intruder.get("/items").status() == 401 }
  })
}

// Sends a request whose body takes a second, and replaces that account's token halfway through.
fn while_token_ends(client: TestClient, account: Int, method: Str, path: Str, body: Str) -> Reply {
  replies = tasks.map_index(2, task => {
    if task == 0 { return client.with_slow_body(1s).call(method, path, body) }
    wait(500ms)
    admin().post("/accounts/{account}/token", "")
  })

  expect replies[1].status() == 201
  replies[0]
}

test "an admin whose token has ended can't get a new one by a request that they'd begun" {
  with_server(() => {
    eve = add_account("eve", :admin)
    expect while_token_ends(eve, 2, "POST", "/accounts/2/token", `{ }`).status() == 401
  })
}

// The caller is refused before the path and the body are read, so any will do.
test "no route that writes serves a caller whose token ended as their request arrived" {
  with_server(() => {
    _ = add_account("eve", :admin)
    writes = served_routes().filter(((method, _)) => method is not ("GET" | "HEAD"))
    served = writes.filter(((method, pattern)) => {
      eve = with_token("eve", admin().post("/accounts/2/token", "").text_at("token"))
      while_token_ends(eve, 2, method, fill_in_path(pattern, ["2"])[0], `{ }`).status() != 401
    })

    expect writes.size >= 10 and served == []
  })
}

test "when two admins end each other's tokens at once, one of them is refused" {
  with_server(() => {
    admins = [add_account("ann", :admin), add_account("bo", :admin)]
    statuses = tasks.map_index(2, at => admins[at].post("/accounts/{3 - at}/token", "").status())
    expect statuses.sorted() == [201, 401]
  })
}

test "the first admin gets no token beside ADMIN_TOKEN" {
  with_server(() => {
    refused = add_account("eve", :admin).post("/accounts/1/token", "")
    expect refused.status() == 409 and refused.text_at("code") == "token_is_a_setting"
    expect admin().get("/items").status() == 200
  })
}

test "every account has just one token that works, whoever asks for another" {
  with_server(() => {
    holders = [admin(), add_account("ann", :admin), add_account("bo", :clerk)]
    (asker, at) = (each(0, 1), each(0..holders.size))
    var tokens: List<TestClient> = [holders[at]]
    reply = holders[asker].post("/accounts/{at + 1}/token", "")
    if reply.status() == 201 { tokens.push(with_token("new", reply.text_at("token"))) }
    expect tokens.count(client => client.get("/items").status() == 200) == 1
  })
}

test "a token that an older build stored for the first admin ends, and no other does" {
  stored: Sql = """
    update account set token_hash = sha256('first');
    insert into account (name, role, token_hash) values ('ann', 'admin', sha256('second'))
    """
  test_db.run(main, database.Migrations.steps[..22], inserts: [stored], () => {
    expect with_token("ann", "second").get("/items").status() == 200
    expect with_token("eve", "first").get("/items").status() == 401
    expect refusal_of("update account set token_hash = sha256('third') where id = 1")
      .contains("first_admin_has_no_token")
  })
}

test "a supervisor adds items, each with a code of its own" {
  with_server(() => {
    (clerk, supervisor) = (add_account("carl", :clerk), add_account("sue", :supervisor))
    screws = `{"code":"M6","name":"M6 screw"}`
    expect clerk.post("/items", screws).status() == 403
    expect supervisor.post("/items", screws).status() == 201
    expect supervisor.post("/items", screws).text_at("code") == "code_taken"
    expect supervisor.post("/items", `{"code":"M8","name":"M8 screw"}`).status() == 201
    expect clerk.get("/items").int_at("items.size") == 2
    expect clerk.get("/items?code=M8").text_at("items.0.name") == "M8 screw"
  })
}

// Has item 1, a screw that has come in boxes of 100 since the start of 2027. Today is 2027-03-01.
data Store { clerk: TestClient, supervisor: TestClient }

fn with_store(scene: fn(Store)) { with_box_of(100, "2027-01-01", scene) }

fn with_box_of(pieces: Int, from: Str, scene: fn(Store)) {
  with_server(() => {
    store = Store {
      clerk: add_account("carl", :clerk),
      supervisor: add_account("sue", :supervisor),
    }

    expect store.supervisor.post("/items", `{"code":"M6","name":"M6 screw"}`).int_at("id") == 1
    expect add_pack(store.supervisor, "box", pieces, from).status() == 201
    scene(store)
  })
}

fn size_of(unit: Str, pieces: Int, from: Str) -> json.Writer {
  json.object().put("unit", unit).put("pieces", pieces).put("valid_from", from)
}

fn add_pack(client: TestClient, unit: Str, pieces: Int, from: Str) -> Reply {
  client.post("/items/1/pack-sizes", size_of(unit, pieces, from).finish())
}

test "a supervisor keeps each unit's sizes over time" {
  with_store(store => {
    id = add_pack(store.supervisor, "box", 50, "2026-06-01").int_at("id")
    listed = store.clerk.get("/items/1/pack-sizes")
    expect listed.int_at("items.0.pieces") == 50 and listed.int_at("items.1.pieces") == 100

    expect add_pack(store.clerk, "bag", 10, "2027-01-01").status() == 403
    expect store.clerk.delete("/items/1/pack-sizes/{id}").status() == 403
    expect store.supervisor.delete("/items/1/pack-sizes/{id}").status() == 204
    expect store.clerk.get("/items/1/pack-sizes").int_at("items.size") == 1
    expect store.clerk.get("/items/2/pack-sizes").status() == 404
  })
}

test "a pack size that would be ambiguous or meaningless is refused" {
  with_store(store => {
    expect add_pack(store.supervisor, "box", 50, "2027-01-01").text_at("code") == "date_taken"
    expect add_pack(store.supervisor, "piece", 2, "2027-01-01").text_at("code") == "not_a_pack"
    expect add_pack(store.supervisor, "Box", 50, "2027-01-02").status() == 400
    expect add_pack(store.supervisor, "box", 0, "2027-01-02").status() == 400
    expect add_pack(store.supervisor, "box", 50, "0000-01-02").status() == 400
  })
}

fn movement(kind: Str, date: Str, quantity: Int, unit: Str) -> json.Writer {
  json.object().put("kind", kind).put("date", date).put("quantity", quantity).put("unit", unit)
}

fn Store.receive(self, date: Str, quantity: Int, unit: Str, total_paid: Int) -> Reply {
  body = movement("receipt", date, quantity, unit).put("total_paid", total_paid)
  @clerk.post("/items/1/movements", body.finish())
}

fn Store.issue(self, date: Str, quantity: Int, unit: Str) -> Reply {
  @clerk.post("/items/1/movements", movement("issue", date, quantity, unit).finish())
}

test "a movement is converted by the size on its own date, and listed by that date" {
  with_store(store => {
    expect add_pack(store.supervisor, "box", 50, "2027-02-01").status() == 201
    expect store.issue("2027-02-01", 2, "box").int_at("change") == -100
    expect store.receive("2027-01-31", 12, "box", 60).int_at("change") == 1200
    expect store.receive("2026-12-31", 12, "box", 60).text_at("code") == "no_pack_size"

    listed = store.clerk.get("/items/1/movements")
    expect listed.int_at("items.size") == 2 and listed.text_at("items.0.kind") == "receipt"
    expect listed.int_at("items.0.booked_by") == 2
  })
}

test "a movement that can't be right is refused" {
  with_store(store => {
    expect store.issue("2027-03-02", 1, "piece").status() == 201
    expect store.issue("2027-03-03", 1, "piece").text_at("code") == "future_date"
    expect store.issue("2027-02-01", 0, "piece").status() == 400
    expect store.issue("2027-02-01", 10_000_001, "box").text_at("code") == "too_many_pieces"
    expect store.receive("2027-02-01", 1, "box", -1).status() == 400

    unpriced = movement("receipt", "2027-02-01", 1, "box").finish()
    priced = movement("issue", "2027-02-01", 1, "box").put("total_paid", 5).finish()
    for body in [unpriced, priced] {
      expect store.clerk.post("/items/1/movements", body).text_at("code") == "bad_price"
    }
  })
}

test "a pack size can't be changed underneath a booked movement" {
  with_store(store => {
    expect store.receive("2027-02-10", 12, "box", 60).status() == 201
    expect add_pack(store.supervisor, "box", 50, "2027-02-10").status() == 409
    expect store.supervisor.delete("/items/1/pack-sizes/1").status() == 409
    expect add_pack(store.supervisor, "box", 50, "2027-02-11").status() == 201
    expect add_pack(store.supervisor, "box", 200, "2026-01-01").status() == 201
    expect store.supervisor.delete("/items/1/pack-sizes/1").status() == 409
  })
}

test "when a receipt races a new pack size, it gets that size or the size is refused" {
  with_store(store => {
    replies = tasks.map_index(2, task => {
      if task == 0 { return store.receive("2027-02-10", 12, "box", 60) }
      add_pack(store.supervisor, "box", 50, "2027-02-01")
    })

    expect (replies[0].int_at("change"), replies[1].status()) is (600, 201) | (1200, 409)
  })
}

// Sends a statement straight to the scene's database, as another program might.
fn refusal_of(statement: sql.Statement) -> Text {
  with db.Pool = db.new_pool(), db.Db = test_db.of_scene() {
    db.transaction(tx => tx.execute(statement)) catch e { return e.operator_message() }
  }

  "accepted"
}

fn issue_of_one_box(size: Int, change: Int) -> sql.Statement {
  """
    insert into movement (item_id, kind, date, quantity, unit, pack_size, change, booked_by)
    values (1, 'issue', '2027-02-11', 1, 'box', {size}, {change}, 1)
    """
}

test "the database refuses to change or delete an entry, or to take a wrong conversion" {
  with_store(store => {
    expect store.receive("2027-02-10", 12, "box", 60).status() == 201
    expect refusal_of("update movement set reference = 'edited'").contains("movement_is_final")
    expect refusal_of("delete from movement").contains("movement_is_kept")
    expect refusal_of(issue_of_one_box(99, -99)).contains("pack size")
    expect refusal_of(issue_of_one_box(100, -99)).contains("converted_exactly")
    expect refusal_of(issue_of_one_box(100, -100)) == "accepted"
  })
}

test "stock is valued in the order of the movements' dates, whenever they were entered" {
  with_store(store => {
    _ = store.receive("2027-02-01", 1, "box", 30)
    _ = store.issue("2027-02-02", 150, "piece")
    _ = store.receive("2027-01-01", 1, "box", 10)
    expect store.clerk.get("/items/1/stock").body == `{"pieces":50,"value":15.00}`
    expect store.clerk.get("/items/2/stock").status() == 404
  })
}

fn Store.count(self, date: Str, pieces: Int) -> Reply {
  @clerk.post("/items/1/counts", json.object().put("date", date).put("pieces", pieces).finish())
}

test "a count is compared with the books as they stood when it was taken" {
  with_store(store => {
    _ = store.receive("2027-02-01", 1, "box", 5)
    expect store.count("2027-02-01", 90).int_at("gap") == -10

    _ = store.issue("2027-02-01", 30, "piece")      // Later on the same day.
    _ = store.receive("2027-01-31", 5, "piece", 1)  // Before the count, but entered late.
    listed = store.clerk.get("/items/1/counts")
    expect listed.int_at("items.0.book_pieces") == 105 and listed.int_at("items.0.gap") == -15
    expect store.clerk.get("/items/1/stock").int_at("pieces") == 75

    expect store.count("2027-02-01", -1).status() == 400
    expect store.count("2027-03-03", 1).text_at("code") == "future_date"
  })
}

test "an item is a discrepancy while its latest count that isn't void disagrees" {
  with_store(store => {
    _ = store.receive("2027-02-01", 1, "box", 5)
    _ = store.count("2027-02-10", 100)
    _ = store.count("2027-02-05", 90)
    expect store.clerk.get("/discrepancies").int_at("items.size") == 0

    miscount = store.count("2027-02-10", 1000).int_at("id")
    expect store.clerk.get("/discrepancies").int_at("items.0.id") == miscount

    expect store.clerk.post("/counts/{miscount}/void", "").status() == 403
    expect store.supervisor.post("/counts/{miscount}/void", "").status() == 204
    expect store.clerk.get("/discrepancies").int_at("items.size") == 0
    expect store.clerk.get("/items/1/counts").int_at("items.2.voided_by") == 3
  })
}

test "a shortage is a discrepancy too, and its proposal shows the entry as it was typed" {
  with_store(store => {
    for pieces in [3, 5] { _ = store.receive("2027-02-01", pieces, "piece", pieces) }
    _ = store.receive("2027-02-02", 4, "box", 4)
    _ = store.count("2027-02-03", 12)
    expect columns(store.clerk.get("/discrepancies"), ["id", "gap"]) == ["4 -396"]

    found = store.clerk.get("/counts/4/proposals")
    expect found.json_at("proposals.0.booked")
      == [
        `{"kind":"receipt","date":"2027-02-02","quantity":4,"unit":"box","pieces":400,`,
        `"price_per_piece":0.010000}`,
      ].join("")
    expect found.json_at("proposals.0.usual") == `{"pieces":4,"price_per_piece":1.000000}`
  })
}

test "money, pieces and counts are accepted up to their limits, and no further" {
  with_store(store => {
    billion = 1_000_000_000
    expect store.receive("2027-02-01", billion, "piece", billion).status() == 201
    expect store.receive("2027-02-01", billion + 1, "piece", 1).status() == 400
    expect store.receive("2027-02-01", 1, "piece", billion + 1).status() == 400
    expect store.count("2027-02-01", 1000 * billion).int_at("gap") == 999 * billion
    expect store.count("2027-02-01", 1000 * billion + 1).status() == 400

    half_cent =
      `{"kind":"receipt","date":"2027-02-01","quantity":1,"unit":"box","total_paid":1.005}`
    expect store.clerk.post("/items/1/movements", half_cent).status() == 400
  })
}

test "a history comes 100 at a time" {
  with_store(store => {
    for pieces in 0..=100 { _ = store.count("2027-02-01", pieces) }
    first = store.clerk.get("/items/1/counts")
    expect first.int_at("items.size") == 100
    expect columns(store.clerk.get("/items/1/counts?after={first.text_at("next")}"), ["pieces"])
      == ["100"]
  })
}

test "a count stays void in the name of whoever made it so first, and no other count does" {
  with_store(store => {
    for pieces in [90, 100] { _ = store.count("2027-02-10", pieces) }
    expect store.supervisor.post("/counts/1/void", "").status() == 204
    expect admin().post("/counts/1/void", "").status() == 204
    expect admin().post("/counts/3/void", "").status() == 404

    listed = store.clerk.get("/items/1/counts")
    expect listed.int_at("items.0.voided_by") == 3 and listed.int_at("items.0.counted_by") == 2
    expect not listed.json_at("items.1").contains("voided_by")
  })
}

// Movement 3 is twelve boxes that were typed as twelve screws, and count 5 finds them.
fn with_mistake(scene: fn(Store)) {
  with_store(store => {
    _ = store.receive("2027-01-05", 10, "box", 50)
    _ = store.issue("2027-01-12", 900, "piece")
    expect store.receive("2027-01-20", 12, "piece", 60).int_at("id") == 3
    _ = store.issue("2027-02-03", 110, "piece")
    expect store.count("2027-02-26", 1190).int_at("id") == 5
    scene(store)
  })
}

test "a proposal uses the box size of the movement's date, and shows its effect" {
  with_mistake(store => {
    expect add_pack(store.supervisor, "box", 50, "2027-01-21").status() == 201
    found = store.clerk.get("/counts/5/proposals")
    expect found.int_at("gap") == 1188 and found.int_at("proposals.size") == 1
    expect found.json_at("proposals.0")
      == [
        `{"movement_id":3,"unit":"box","pieces":1200,"price_per_piece":0.050000,`,
        `"booked":{"kind":"receipt","date":"2027-01-20","quantity":12,"unit":"piece","pieces":12,`,
        `"price_per_piece":5.000000},"usual":{"pieces":1000,"price_per_piece":0.050000},`,
        `"score":98.81,"score_from":{"gap":30.00,"all_counts":30.00,"price":25.00,"quantity":13.81},`,
        `"before":{"gap":1188,"total_gap":1188,"disagreeing_counts":1,`,
        `"stock":{"pieces":2,"value":10.00}},`,
        `"after":{"gap":0,"total_gap":0,"disagreeing_counts":0,`,
        `"stock":{"pieces":1190,"value":59.50}},"value_change":49.50}`,
      ].join("")
  })
}

test "a movement that was entered after the count, on its day, isn't a suspect" {
  with_mistake(store => {
    _ = store.receive("2027-02-26", 12, "piece", 60)
    found = store.clerk.get("/counts/5/proposals")
    expect found.int_at("gap") == 1188 and found.int_at("proposals.size") == 1
  })
}

test "a count that was copied from the books hides the mistake until it's made void" {
  with_mistake(store => {
    copied = store.count("2027-01-31", 112).int_at("id")
    expect store.clerk.get("/counts/5/proposals").int_at("proposals.size") == 0
    _ = store.supervisor.post("/counts/{copied}/void", "")
    expect store.clerk.get("/counts/5/proposals").int_at("proposals.size") == 1
    expect store.clerk.get("/counts/{copied}/proposals").text_at("code") == "count_is_void"
    expect store.clerk.get("/counts/99/proposals").status() == 404
  })
}

// Gives item 1 that many counts, spread over January and February.
fn add_miscounts(how_many: Int) {
  expect refusal_of("""
    insert into stock_count (item_id, date, pieces, counted_by)
    select 1, date '2027-01-01' + n % 59, 1 + n % 2000, 2 from generate_series(1, {how_many}::int) n
    """)
    == "accepted"
}

test "making a count void leaves room for another, on an item that has as many as it can" {
  with_store(store => {
    add_miscounts(10_000)
    expect store.count("2027-03-01", 0).text_at("code") == "over_quota"
    expect store.supervisor.post("/counts/1/void", "").status() == 204
    expect store.count("2027-03-01", 0).status() == 201
    expect store.count("2027-03-01", 0).text_at("code") == "over_quota"
  })
}

fn approve(client: TestClient, count_id: Int, movement_id: Int, unit: Str, pieces: Int) -> Reply {
  body = json.object().put("movement_id", movement_id).put("unit", unit).put("pieces", pieces)
  client.post("/counts/{count_id}/corrections", body.finish())
}

// Returns a line for each row of a page, with the values of these fields.
fn columns(page: Reply, fields: [Str]) -> List<Text> {
  List.filled_by(page.int_at("items.size"), at => {
    fields.map(field => page.json_at("items.{at}.{field}").replace(`"`, "")).join(" ")
  })
}

fn Store.entries(self) -> List<Text> {
  columns(@clerk.get("/items/1/movements"), ["role", "change"])
}

test "an approved correction closes the gap, and keeps the original beside its two new entries" {
  with_mistake(store => {
    _ = store.issue("2027-01-20", 1, "piece")
    original = store.clerk.get("/items/1/movements").json_at("items.2")
    expect approve(store.clerk, 5, 3, "box", 1200).status() == 403

    approved = approve(store.supervisor, 5, 3, "box", 1200)
    expect approved.int_at("gap_before") == 1189 and approved.int_at("gap_after") == 1
    expect approved.json_at("value_before") == "5.00"
      and approved.json_at("value_change") == "54.45"
    expect approved.int_at("approved_by") == 3
    expect store.clerk.get("/items/1/stock").body == `{"pieces":1189,"value":59.45}`
    expect store.clerk.get("/items/1/counts").int_at("items.0.gap") == 1
    expect store.clerk.get("/items/1/corrections").json_at("items.0") == approved.body

    expect store.entries()[2..6]
      == ["original 12", "reversal -12", "replacement 1200", "original -1"]
    listed = store.clerk.get("/items/1/movements")
    expect listed.json_at("items.2")
      == original.replace(`"is_reversed":false`, `"is_reversed":true`)
    expect listed.json_at("items.3.total_paid") == "-60.00"
      and listed.int_at("items.4.corrects") == 3
  })
}

// Returns what each route that reads, but the list of counts, says of item 1 and count 5.
fn Store.answers(self) -> List<Text> {
  served_routes()
    .filter(((method, pattern)) => method == "GET" and pattern != "/items/:item_id/counts")
    .flat_map(((_, pattern)) => fill_in_path(pattern, ["1", "5"]))
    .map(path => @clerk.get(path).body)
}

test "void counts change no answer but their own list, and stop no write, however many there are" {
  with_mistake(store => {
    without = store.answers()
    add_miscounts(10_000)
    expect refusal_of("update stock_count set voided_by = 3 where id > 5") == "accepted"
    expect store.answers() == without

    expect approve(store.supervisor, 5, 3, "box", 1200).int_at("gap_after") == 0
    expect store.issue("2027-02-27", 90, "piece").status() == 201
    expect store.count("2027-02-27", 1100).status() == 201
  })
}

test "a reversal and a replacement keep the reference and the price, in the approver's name" {
  with_store(store => {
    body = movement("receipt", "2027-01-20", 12, "piece").put("total_paid", 60)
    _ = store.clerk.post("/items/1/movements", body.put("reference", "INV-7").finish())
    expect store.count("2027-01-21", 1200).int_at("counted_by") == 2
    _ = add_pack(store.supervisor, "bag", 10, "2027-01-01")
    expect approve(store.supervisor, 2, 1, "bag", 120).int_at("approved_by") == 3
    expect approve(admin(), 2, 4, "box", 1200).int_at("approved_by") == 1

    listed = store.clerk.get("/items/1/movements")
    expect columns(listed, ["role", "quantity", "unit", "total_paid", "reference", "booked_by"])
      == [
        "original 12 piece 60.00 INV-7 2",
        "reversal -12 piece -60.00 INV-7 3",
        "replacement 12 bag 60.00 INV-7 3",
        "reversal -12 bag -60.00 INV-7 1",
        "replacement 12 box 60.00 INV-7 1",
      ]
  })
}

test "an approval is judged on the books as they are now" {
  with_store(store => {
    _ = store.receive("2027-01-05", 5, "box", 1)
    _ = store.count("2027-01-06", 5)
    expect store.clerk.get("/counts/2/proposals").text_at("proposals.0.unit") == "piece"
    expect approve(store.supervisor, 2, 1, "piece", 6).text_at("code") == "pieces_differ"
    expect approve(store.supervisor, 2, 1, "box", 500).text_at("code") == "gap_not_shrunk"
    expect approve(store.supervisor, 2, 1, "bag", 50).text_at("code") == "no_pack_size"

    _ = store.issue("2027-01-07", 6, "piece")
    expect approve(store.supervisor, 2, 1, "piece", 5).text_at("code") == "negative_balance"
    _ = store.count("2027-01-08", 494)
    expect approve(store.supervisor, 2, 1, "piece", 5).text_at("code") == "contradicts_counts"
    expect store.entries() == ["original 500", "original -6"]
  })
}

test "a replacement can be corrected in its turn, but a reversed entry or a reversal can't" {
  with_store(store => {
    _ = add_pack(store.supervisor, "bag", 10, "2027-01-01")
    _ = store.receive("2027-01-05", 12, "piece", 60)
    _ = store.count("2027-01-05", 1200)
    first = approve(store.supervisor, 2, 1, "bag", 120)
    for id in [1, first.int_at("reversal_id")] {
      expect approve(store.supervisor, 2, id, "box", 1200).text_at("code") == "not_correctable"
    }

    expect approve(store.supervisor, 2, first.int_at("replacement_id"), "box", 1200).status() == 201
    expect store.entries()
      == ["original 12", "reversal -12", "replacement 120", "reversal -120", "replacement 1200"]
    expect store.clerk.get("/discrepancies").int_at("items.size") == 0
    expect store.clerk.get("/counts/2/proposals").int_at("gap") == 0
  })
}

// Has five boxes from 2027-02-10 that were corrected to pieces, so no entry in boxes stands.
fn with_reversed_boxes(scene: fn(Store)) {
  with_store(store => {
    _ = store.receive("2027-02-10", 5, "box", 1)
    _ = store.count("2027-02-11", 5)
    expect approve(store.supervisor, 2, 1, "piece", 5).status() == 201
    scene(store)
  })
}

test "a pack size can't be added or removed underneath a reversed entry either" {
  with_reversed_boxes(store => {
    expect add_pack(store.supervisor, "box", 50, "2027-02-10").body
      == `{"error":"That would change the pack size of a movement that's already booked."}`
    expect store.supervisor.delete("/items/1/pack-sizes/1").status() == 409

    // None of these changes the size on the entry's date.
    for (unit, pieces, from) in [("bag", 5, "01-01"), ("box", 50, "02-11"), ("box", 100, "02-10")] {
      expect add_pack(store.supervisor, unit, pieces, "2027-{from}").status() == 201
    }

    between = add_pack(store.supervisor, "box", 50, "2027-02-09").int_at("id")
    latest = between - 1
    expect store.supervisor.delete("/items/1/pack-sizes/{latest}").status() == 409
    for id in [between, latest] {
      expect store.supervisor.delete("/items/1/pack-sizes/{id}").status() == 204
    }
  })
}

test "the database only holds the entries that stand to the size in force" {
  with_reversed_boxes(store => {
    expect refusal_of("update pack_size set pieces = 50") == "accepted"
    expect store.issue("2027-02-12", 1, "box").int_at("pack_size") == 50
    expect refusal_of("update pack_size set pieces = 100").contains("pack size")
    expect refusal_of("delete from pack_size").contains("pack size")
  })
}

test "when two supervisors explain one gap at once, only one correction is made" {
  with_mistake(store => {
    twin = store.receive("2027-01-21", 12, "piece", 60).int_at("id")
    supervisors = [store.supervisor, add_account("sam", :supervisor)]
    choices = [3, each(3, twin)]
    statuses = tasks.map_index(2, task => {
      approve(supervisors[task], 5, choices[task], "box", 1200).status()
    })

    expect statuses.sorted() == [201, 409]
    expect store.clerk.get("/items/1/stock").int_at("pieces") == 1202
  })
}

test "whatever fails, a retried approval is booked whole and once" {
  set_time_limit(5m)
  with_mistake(store => {
    supervisor = store.supervisor.with_header("idempotency-key", "fix-3")
    _ = simulate(() => approve(supervisor, 5, 3, "box", 1200))
    expect store.entries().size is 4 | 6
    expect approve(supervisor, 5, 3, "box", 1200).json_at("value_change") == "49.50"
    expect store.entries().size == 6
    expect store.clerk.get("/items/1/corrections").int_at("items.size") == 1
  })
}

test "one item's count says nothing about another's movements" {
  with_mistake(store => {
    _ = store.supervisor.post("/items", `{"code":"M8","name":"M8 screw"}`)
    other = store.clerk.post("/items/2/counts", `{"date":"2027-02-26","pieces":1188}`)
    id = other.int_at("id")
    expect other.int_at("book_pieces") == 0
    expect store.clerk.get("/counts/{id}/proposals").int_at("proposals.size") == 0
    expect approve(store.supervisor, id, 3, "box", 1200).text_at("code") == "not_correctable"
    expect store.clerk.get("/discrepancies").int_at("items.size") == 2
    expect store.clerk.get("/counts/5/proposals").int_at("proposals.0.after.total_gap") == 0
  })
}

// Adds an item that has one of everything, and whose boxes hold 100 times its id. Its pack size has
// that id too.
fn add_corrected_item(supervisor: TestClient, id: Int) {
  item = json.object().put("code", "M{id}").put("name", "screw")
  expect supervisor.post("/items", item.finish()).int_at("id") == id
  size = json.object().put("unit", "box").put("pieces", 100 * id).put("valid_from", "2027-01-0{id}")
  expect supervisor.post("/items/{id}/pack-sizes", size.finish()).int_at("id") == id

  receipt = movement("receipt", "2027-01-20", 1, "piece").put("total_paid", id)
  wrong = supervisor.post("/items/{id}/movements", receipt.finish()).int_at("id")
  count = supervisor.post("/items/{id}/counts", `{"date":"2027-01-21","pieces":1000}`).int_at("id")
  expect approve(supervisor, count, wrong, "box", 100 * id).status() == 201
}

fn with_three_items(scene: fn(TestClient)) {
  with_server(() => {
    supervisor = add_account("sue", :supervisor)
    for id in 1..=3 { add_corrected_item(supervisor, id) }
    scene(supervisor)
  })
}

test "an item's books have nothing from the items before and after it" {
  with_three_items(sue => {
    expect columns(sue.get("/items/2/pack-sizes"), ["pieces"]) == ["200"]
    expect columns(sue.get("/items/2/movements"), ["change"]) == ["1", "-1", "200"]
    expect columns(sue.get("/items/2/counts"), ["id", "gap"]) == ["6 800"]
    expect columns(sue.get("/items/2/corrections"), ["count_id", "gap_after"]) == ["6 800"]
    expect sue.get("/items/2/stock").body == `{"pieces":200,"value":2.00}`
    expect columns(sue.get("/discrepancies"), ["item_id", "gap"]) == ["1 900", "2 800", "3 700"]
    expect columns(sue.get("/items?code=M2"), ["id"]) == ["2"]

    issue = movement("issue", "2027-01-20", 1, "box").finish()
    expect sue.post("/items/2/movements", issue).int_at("change") == -200
    expect sue.get("/counts/6/proposals").int_at("proposals.0.before.total_gap") == 1000
    for missing in [0, 4] {
      expect sue.post("/items/{missing}/movements", issue).status() == 404
    }

    // This id is a movement's, and lies between those of two counts.
    expect sue.post("/counts/5/void", "").status() == 404
  })
}

test "a resize changes only its own item, and is only listed there" {
  with_three_items(sue => {
    saved = sue.post("/items/2/resizes", size_of("box", 250, "2027-01-10").finish())
    expect effect_of(saved) == "200, 1, 800 to 750, 1 to 1, 200 to 250, 2.00 to 2.00, 0.00"
    expect columns(sue.get("/discrepancies"), ["item_id", "gap"]) == ["1 900", "2 750", "3 700"]
    expect [1, 2, 3].map(id => sue.get("/items/{id}/resizes").int_at("items.size")) == [0, 1, 0]
  })
}

test "a pack size can only be removed through its own item" {
  with_three_items(sue => {
    bag = `{"unit":"bag","pieces":10,"valid_from":"2027-01-01"}`
    id = sue.post("/items/2/pack-sizes", bag).int_at("id")
    for other in [1, 3] {
      expect sue.delete("/items/{other}/pack-sizes/{id}").status() == 404
    }

    expect sue.post("/items/2/pack-sizes", bag.replace("bag", "tin")).status() == 201
    expect sue.delete("/items/2/pack-sizes/{id}").status() == 204
    expect columns(sue.get("/items/2/pack-sizes"), ["unit"]) == ["box", "tin"]
  })
}

fn reversal_of(id: Int) -> sql.Statement {
  """
    insert into movement (
      role, corrects, original_id, item_id, kind, date,
      quantity, unit, pack_size, change, total_paid, booked_by)
    select 'reversal', id, id, item_id, kind, date,
      -quantity, unit, pack_size, -change, -total_paid, 1
    from movement where id = {id}
    """
}

test "the database refuses a second reversal, one with no replacement, or an edited approval" {
  with_mistake(store => {
    expect approve(store.supervisor, 5, 3, "box", 1200).status() == 201
    expect refusal_of(reversal_of(3)).contains("corrected_once")
    expect refusal_of(reversal_of(1)).contains("entry_rebooked_by_its_approver")
    expect refusal_of("update correction set approved_by = 1").contains("correction_is_final")
    expect refusal_of("update correction set value_after = 1").contains("correction_is_final")
    expect refusal_of("delete from correction").contains("correction_is_kept")
    rewrite: sql.Statement = """
      with gone as (delete from correction returning *)
      insert into correction (
        item_id, count_id, movement_id, reversal_id, replacement_id,
        gap_before, gap_after, value_before, value_after, approved_by)
      select item_id, count_id, movement_id, reversal_id, replacement_id,
        gap_before, gap_after, value_before, 1, approved_by
      from gone
      """
    expect refusal_of(rewrite).contains("correction_is_kept")
  })
}

test "books from before the rules on approvals and counts can be corrected, resized and written off" {
  corrected_once: Sql = """
    insert into item (code, name) values ('M6', 'M6 screw');
    insert into pack_size (item_id, unit, pieces, valid_from)
    values (1, 'bag', 10, '2027-01-01'), (1, 'box', 100, '2027-01-01');
    insert into movement (
      role, corrects, original_id, item_id, kind, date,
      quantity, unit, pack_size, change, total_paid, booked_by)
    values
      ('original', null, null, 1, 'receipt', '2027-01-20', 12, 'piece', 1, 12, 60, 1),
      ('reversal', 1, 1, 1, 'receipt', '2027-01-20', -12, 'piece', 1, -12, -60, 1),
      ('replacement', 1, 1, 1, 'receipt', '2027-01-20', 12, 'bag', 10, 120, 60, 1);
    insert into stock_count (item_id, date, pieces, counted_by) values (1, '2027-01-21', 1200, 1);
    insert into correction (
      item_id, count_id, movement_id, reversal_id, replacement_id,
      gap_before, gap_after, value_before, value_after, approved_by)
    values (1, 4, 1, 2, 3, 1188, 1080, 60, 60, 1)
    """
  test_db.run(main, database.Migrations.steps[..14], inserts: [corrected_once], () => {
    expect approve(admin(), 4, 3, "box", 1200).int_at("gap_before") == 1080
    expect resize(admin(), "bag", 20, "2027-01-01").int_at("rebooked") == 0
    expect admin().post("/counts/4/void", "").status() == 204
    expect resize(admin(), "box", 50, "2027-01-01").int_at("after.stock.pieces") == 600
    late = admin().post("/items/1/counts", `{"date":"2027-01-22","pieces":590}`).int_at("id")
    expect write_off(admin(), late, request_for(-10)).json_at("value_change") == "-1.00"
    expect undo(admin(), 1).status() == 200
    expect cancel(admin(), 8).int_at("after.stock.pieces") == 0
    expect refusal_of("update stock_count set pieces = 1").contains("count_is_only_made_void")
  })
}

fn resize(client: TestClient, unit: Str, pieces: Int, from: Str) -> Reply {
  client.post("/items/1/resizes", size_of(unit, pieces, from).finish())
}

// The box really holds 100.
fn with_mistyped_box(scene: fn(Store)) {
  with_box_of(10, "2026-01-01", store => {
    _ = store.receive("2026-01-05", 10, "box", 50)
    _ = store.issue("2026-02-01", 8, "box")
    expect store.count("2026-03-01", 200).int_at("gap") == 180
    scene(store)
  })
}

test "a box of 100 that was entered as 10 can be mended after it's been used" {
  with_mistyped_box(store => {
    expect resize(store.supervisor, "box", 100, "2026-01-01").status() == 201
    expect store.clerk.get("/items/1/stock").body == `{"pieces":200,"value":10.00}`
    expect columns(store.clerk.get("/items/1/pack-sizes"), ["pieces"]) == ["100"]
    expect store.clerk.get("/discrepancies").int_at("items.size") == 0
  })
}

// Returns what a resize, a write-off or a cancellation reports, in the order of its fields.
fn effect_of(reply: Reply, own_fields: [Str] = ["pieces_before", "rebooked"]) -> Text {
  figures = ["total_gap", "disagreeing_counts", "stock.pieces", "stock.value"].map(field => {
    "{reply.json_at("before.{field}")} to {reply.json_at("after.{field}")}"
  })

  fields = own_fields.map(field => reply.json_at(field))
  (fields + figures + [reply.json_at("value_change")]).join(", ")
}

fn preview(client: TestClient, unit: Str, pieces: Int, from: Str) -> Reply {
  client.post("/items/1/resizes", size_of(unit, pieces, from).put("preview", true).finish())
}

test "a preview shows what a resize would do, and of eight who then send it, one does that" {
  with_mistyped_box(store => {
    without = store.answers()
    shown = preview(store.supervisor, "box", 100, "2026-01-01")
    expect shown.status() == 200
      and shown.body
        == [
          `{"unit":"box","pieces":100,"valid_from":"2026-01-01","pieces_before":10,"rebooked":2,`,
          `"before":{"total_gap":180,"disagreeing_counts":1,"stock":{"pieces":20,"value":10.00}},`,
          `"after":{"total_gap":0,"disagreeing_counts":0,"stock":{"pieces":200,"value":10.00}},`,
          `"value_change":0.00}`,
        ].join("")
    expect preview(store.supervisor, "box", 9, "2026-01-01").text_at("code") == "contradicts_counts"
    expect preview(store.clerk, "box", 100, "2026-01-01").status() == 403
    expect resize(store.clerk, "box", 100, "2026-01-01").status() == 403
    expect store.answers() == without and store.clerk.get("/items/1/stock").int_at("pieces") == 20

    supervisors = List.filled_by(8, at => add_account("sam-{at}", :supervisor))
    replies = tasks.map_index(8, at => resize(supervisors[at], "box", 100, "2026-01-01"))
    [saved] = replies.filter(reply => reply.status() == 201) else panic("just one is saved")
    expect saved.body.contains(shown.body[1..shown.body.size - 1])
    expect replies.count(
      reply => reply.status() == 409 and reply.text_at("code") == "size_unchanged"
    ) == 7
    expect store.entries().size == 6
    expect store.clerk.get("/items/1/resizes").json_at("items") == "[{saved.body}]"
    expect columns(store.clerk.get("/items/1/pack-sizes"), ["pieces"]) == ["100"]
    expect store.clerk.get("/discrepancies").int_at("items.size") == 0
  })
}

test "a preview doesn't use up its idempotency key" {
  with_mistyped_box(store => {
    supervisor = store.supervisor.with_header("idempotency-key", "mend-box")
    expect preview(supervisor, "box", 100, "2026-01-01").int_at("rebooked") == 2
    _ = store.receive("2026-03-02", 1, "box", 5)
    expect preview(supervisor, "box", 100, "2026-01-01").int_at("rebooked") == 3

    saved = resize(supervisor, "box", 100, "2026-01-01")
    repeat = resize(supervisor, "box", 100, "2026-01-01")
    expect (saved.status(), repeat.status()) == (201, 201) and repeat.body == saved.body
  })
}

test "a resize from a new date rebooks the entries until the next size, and no others" {
  with_box_of(100, "2026-01-01", store => {
    _ = add_pack(store.supervisor, "box", 25, "2026-06-01")
    _ = store.receive("2026-01-05", 10, "box", 100)
    _ = store.receive("2026-03-01", 10, "box", 60)
    _ = store.issue("2026-04-01", 1200, "piece")
    _ = store.count("2026-04-30", 300)
    _ = store.receive("2026-06-01", 4, "box", 20)

    saved = resize(store.supervisor, "box", 50, "2026-03-01")
    expect effect_of(saved) == "100, 1, 500 to 0, 1 to 0, 900 to 400, 68.00 to 56.00, -12.00"
    expect store.clerk.get("/items/1/resizes").json_at("items") == "[{saved.body}]"
    expect columns(store.clerk.get("/items/1/resizes"), [
      "id", "unit", "pieces", "valid_from", "approved_by",
    ]) == ["1 box 50 2026-03-01 3"]
    expect store.clerk.get("/items/1/stock").body == saved.json_at("after.stock")

    expect add_pack(store.supervisor, "box", 30, "2026-07-01").status() == 201
    id = store.clerk.get("/items/1/pack-sizes").int_at("items.1.id")
    expect store.supervisor.delete("/items/1/pack-sizes/{id}").status() == 409
  })
}

test "a resize that would overdraw the books for a while saves nothing" {
  with_box_of(100, "2026-01-01", store => {
    _ = store.receive("2026-01-05", 10, "box", 50)
    _ = store.issue("2026-02-01", 600, "piece")
    _ = store.receive("2026-02-10", 1000, "piece", 50)
    _ = store.count("2026-03-01", 900)
    expect resize(store.supervisor, "box", 50, "2026-01-01").text_at("code") == "negative_balance"
    expect columns(store.clerk.get("/items/1/pack-sizes"), ["pieces"]) == ["100"]
    expect store.entries().size == 3
  })
}

test "a resize needs no count, but can't contradict one" {
  with_box_of(100, "2026-01-01", store => {
    _ = store.receive("2026-01-05", 10, "box", 50)
    count = store.count("2026-03-01", 1000).int_at("id")
    for (unit, pieces, code) in [
      ("box", 50, "contradicts_counts"),
      ("bag", 50, "no_pack_size"),
      ("box", 100_000_001, "too_many_pieces"),
    ] {
      refused = resize(store.supervisor, unit, pieces, "2026-01-01")
      expect refused.status() == 409 and refused.text_at("code") == code
    }

    _ = store.supervisor.post("/counts/{count}/void", "")
    expect effect_of(resize(store.supervisor, "box", 50, "2026-01-01"))
      == "100, 1, 0 to 0, 0 to 0, 1000 to 500, 50.00 to 50.00, 0.00"
  })
}

test "a resize rebooks a correction's replacement, and leaves a reversed entry as it was" {
  with_box_of(100, "2026-01-01", store => {
    _ = store.receive("2026-01-05", 12, "piece", 60)
    boxes = movement("receipt", "2026-01-06", 5, "box").put("total_paid", 0.25)
    _ = store.clerk.post("/items/1/movements", boxes.finish())
    _ = store.count("2026-03-01", 1445)
    expect approve(store.supervisor, 3, 1, "box", 1200).status() == 201
    expect approve(store.supervisor, 3, 2, "piece", 5).status() == 201

    expect effect_of(resize(store.supervisor, "box", 120, "2026-01-01"))
      == "100, 1, 240 to 0, 1 to 0, 1205 to 1445, 60.25 to 60.25, 0.00"
    expect columns(store.clerk.get("/items/1/movements"), ["role", "quantity", "pack_size"]) == [
      "original 12 1",
      "reversal -12 1",
      "replacement 12 100",
      "reversal -12 100",
      "replacement 12 120",
      "original 5 100",
      "reversal -5 100",
      "replacement 5 1",
    ]

    // It's the size in force that mustn't change, and not the one that the entry was booked with.
    expect add_pack(store.supervisor, "box", 100, "2026-01-06").status() == 409
    id = add_pack(store.supervisor, "box", 120, "2026-01-06").int_at("id")
    expect store.supervisor.delete("/items/1/pack-sizes/{id}").status() == 204
  })
}

test "a resize's entries keep all but the size, and can be resized or corrected in their turn" {
  with_store(store => {
    body = movement("receipt", "2027-01-20", 12, "box").put("total_paid", 60)
    _ = store.clerk.post("/items/1/movements", body.put("reference", "INV-7").finish())
    _ = store.count("2027-01-20", 12)
    expect resize(store.supervisor, "box", 50, "2027-01-01").status() == 201
    expect resize(admin(), "box", 20, "2027-01-20").status() == 201
    expect approve(store.supervisor, 2, 4, "piece", 12).text_at("code") == "not_correctable"
    expect approve(store.supervisor, 2, 6, "piece", 12).int_at("gap_before") == -228

    listed = store.clerk.get("/items/1/movements")
    expect columns(listed, ["date", "place", "reference"]) == List.filled(7, "2027-01-20 1 INV-7")
    expect columns(listed, ["role", "quantity", "unit", "change", "total_paid", "booked_by"]) == [
      "original 12 box 1200 60.00 2",
      "reversal -12 box -1200 -60.00 3",
      "replacement 12 box 600 60.00 3",
      "reversal -12 box -600 -60.00 1",
      "replacement 12 box 240 60.00 1",
      "reversal -12 box -240 -60.00 3",
      "replacement 12 piece 12 60.00 3",
    ]
    expect columns(store.clerk.get("/items/1/resizes"), ["pieces"]) == ["50", "20"]
  })
}

test "a resize is checked as a new pack size is, and its record outlasts its size" {
  with_store(store => {
    expect resize(store.supervisor, "piece", 2, "2027-01-01").text_at("code") == "not_a_pack"
    expect resize(store.supervisor, "Box", 50, "2027-01-01").status() == 400
    expect resize(store.supervisor, "box", 0, "2027-01-01").status() == 400
    expect resize(store.supervisor, "box", 50, "0000-01-02").status() == 400
    expect admin().post("/items/2/resizes", size_of("box", 50, "2027-01-01").finish()).status()
      == 404
    expect store.clerk.get("/items/2/resizes").status() == 404

    expect resize(store.supervisor, "box", 50, "9999-12-31").int_at("rebooked") == 0
    expect store.supervisor.delete("/items/1/pack-sizes/2").status() == 204
    expect store.clerk.get("/items/1/resizes").int_at("items.size") == 1
  })
}

// Each has an account of its own, since one account's writes take turns anyway.
test "whatever races a resize, what stands has the size in force, and the report is true" {
  with_store(store => {
    _ = store.receive("2027-01-05", 5, "box", 10)
    _ = store.count("2027-01-06", 5)
    (sam, first) = (add_account("sam", :supervisor), each(0..4))
    replies = tasks.map_index(4, task => match (first + task) % 4 {
      0 => resize(store.supervisor, "box", 50, "2027-01-01")
      1 => store.receive("2027-01-07", 1, "box", 1)
      2 => approve(sam, 2, 1, "piece", 5)
      else => add_pack(admin(), "box", 20, "2027-01-07")
    })

    [resized, booked, corrected, added] =
      List.filled_by(4, at => replies[(at + 4 - first) % 4]) else panic("there are four")
    expect resized.status() == 201 and booked.status() == 201
    expect corrected.status() == 201 or corrected.text_at("code") == "not_correctable"
    expect added.status() is 201 | 409
    pieces = (if corrected.status() == 201 { 5 } else { 250 })
      + (if added.status() == 201 { 20 } else { 50 })
    expect store.clerk.get("/items/1/stock").int_at("pieces") == pieces

    listed = store.clerk.get("/items/1/movements")
    changes = List
      .filled_by(listed.int_at("items.size"), at => at)
      .filter(at => listed.int_at("items.{at}.booked_by") == 3)
      .map(at => listed.int_at("items.{at}.change"))
    expect changes.size == 2 * resized.int_at("rebooked")
    expect changes.sum()
      == resized.int_at("after.stock.pieces") - resized.int_at("before.stock.pieces")
  })
}

test "whatever fails, a retried resize is saved whole and once" {
  set_time_limit(5m)
  with_mistyped_box(store => {
    supervisor = store.supervisor.with_header("idempotency-key", "mend-box")
    _ = simulate(() => resize(supervisor, "box", 100, "2026-01-01"))

    // It may still be under way, so all three tables are read at one moment.
    saved = test_db.rows("""
      select (select count(*) from resize), (select pieces from pack_size), count(*) from movement
      """)
    expect saved == [["0", "10", "2"]] or saved == [["1", "100", "6"]]
    expect resize(supervisor, "box", 100, "2026-01-01").int_at("rebooked") == 2
    expect store.entries().size == 6
  })
}

type Few = Int where 1 <= it <= 9
data Delivery { day: Few, quantity: Few, is_in_boxes: Bool, is_taken_out: Bool }

// Books the movements of a shelf that's never overdrawn, by the day, and counts it after each.
fn keep_shelf(item: Str, deliveries: [Delivery], box_on: fn(Int) -> Int) {
  var shelf = 0
  for next in deliveries.sorted_by(each => each.day) {
    (unit, size) = if next.is_in_boxes { ("box", box_on(next.day)) } else { ("piece", 1) }
    date = "2026-01-0{next.day}"
    is_issue = next.is_taken_out and next.quantity * size <= shelf
    shelf += next.quantity * if is_issue { -size } else { size }
    body = if is_issue {
      movement("issue", date, next.quantity, unit)
    } else {
      movement("receipt", date, next.quantity, unit).put("total_paid", next.day)
    }

    expect admin().post("{item}/movements", body.finish()).status() == 201
    _ = admin().post("{item}/counts", json.object().put("date", date).put("pieces", shelf).finish())
  }
}

fn books_of(item: Str) -> List<Text> {
  entries = columns(admin().get("{item}/movements"), ["role", "is_reversed", "date", "change"])
  standing = entries.filter(line => not line.contains("reversal") and not line.contains("true"))
  standing.map(line => line.replace("replacement", "original"))
    + columns(admin().get("{item}/pack-sizes"), ["valid_from", "pieces"])
    + columns(admin().get("{item}/counts"), ["gap"])
    + [admin().get("{item}/stock").body]
}

// From the 3rd to the 6th a box holds `truth`. Item 1 has that mistyped, or doesn't have it at all.
test "a mended item has the books that it would have had with the right size from the start" (
  truth: Few,
  mistyped: Few?,
  deliveries: [Delivery; 8],
) {
  set_time_limit(5m)
  with_box_of(10, "2026-01-01", store => {
    _ = add_pack(admin(), "box", 20, "2026-01-07")
    if mistyped is some(typo) and typo != truth { _ = add_pack(admin(), "box", typo, "2026-01-03") }
    _ = admin().post("/items", `{"code":"M8","name":"M8 screw"}`)
    for (pieces, from) in [(10, 1), (Int(truth), 3), (20, 7)] {
      _ = admin().post("/items/2/pack-sizes", size_of("box", pieces, "2026-01-0{from}").finish())
    }

    for item in ["/items/1", "/items/2"] {
      keep_shelf(item, deliveries, on => if on < 3 { 10 } else if on < 7 { truth } else { 20 })
    }

    expect resize(store.supervisor, "box", truth, "2026-01-03").status() == 201
    expect books_of("/items/1") == books_of("/items/2")
  })
}

fn request_for(gap: Int, value: Money? = none) -> json.Writer {
  body = json.object().put("gap", gap).put("reason", "Stocktake")
  if value is some(worth) { body.put("value", worth) } else { body }
}

fn write_off(client: TestClient, count_id: Int, body: json.Writer) -> Reply {
  client.post("/counts/{count_id}/write-offs", body.finish())
}

fn conflict_of(reply: Reply) -> Text {
  if reply.status() == 409 { reply.text_at("code") } else { "{reply.status()}" }
}

fn Store.gaps(self) -> List<Text> { columns(@clerk.get("/items/1/counts"), ["gap"]) }

fn Store.stock(self) -> Text { @clerk.get("/items/1/stock").body }

// Entry 1 is 1,000 pieces for 50.00.
fn with_ten_boxes(scene: fn(Store)) {
  with_box_of(100, "2026-01-01", store => {
    _ = store.receive("2026-01-05", 10, "box", 50)
    scene(store)
  })
}

// Count 3 is 60 short.
fn with_loss(scene: fn(Store)) {
  with_ten_boxes(store => {
    _ = store.issue("2026-02-01", 300, "piece")
    expect store.count("2026-03-31", 640).int_at("id") == 3
    scene(store)
  })
}

test "a preview shows what a write-off would do, and of eight who then send it, one does that" {
  with_loss(store => {
    without = store.answers()
    expect conflict_of(write_off(store.supervisor, 3, request_for(-50))) == "gap_changed"
    for body in [request_for(0), request_for(-60, 3)] {
      expect write_off(store.supervisor, 3, body).status() == 400
    }

    shown = write_off(store.supervisor, 3, request_for(-60).put("preview", true))
    expect shown.status() == 200
      and shown.body
        == [
          `{"item_id":1,"count_id":3,"date":"2026-03-31","gap":-60,"reason":"Stocktake",`,
          `"anyway":false,`,
          `"before":{"total_gap":60,"disagreeing_counts":1,"stock":{"pieces":700,"value":35.00}},`,
          `"after":{"total_gap":0,"disagreeing_counts":0,"stock":{"pieces":640,"value":32.00}},`,
          `"value_change":-3.00}`,
        ].join("")
    for is_preview in [false, true] {
      expect write_off(store.clerk, 3, request_for(-60).put("preview", is_preview)).status() == 403
    }

    expect store.answers() == without and store.stock() == shown.json_at("before.stock")

    supervisors = List.filled_by(8, at => add_account("sam-{at}", :supervisor))
    replies = tasks.map_index(8, at => write_off(supervisors[at], 3, request_for(-60)))
    [saved] = replies.filter(reply => reply.status() == 201) else panic("just one is saved")
    expect saved.body.contains(shown.body[1..shown.body.size - 1])
    expect replies.count(reply => conflict_of(reply) == "books_closed") == 7
    expect columns(store.clerk.get("/items/1/movements"), ["kind", "change", "unit", "booked_by"])
      == [
        "receipt 1000 box 2",
        "issue -300 piece 2",
        "write_off -60 piece {saved.int_at("approved_by")}",
      ]
    expect store.clerk.get("/discrepancies").int_at("items.size") == 0
    for list in ["/items/1/write-offs", "/write-offs"] {
      expect store.clerk.get(list).json_at("items") == "[{saved.body}]"
    }
  })
}

test "writing off a loss shows the mistake that it hid" {
  with_ten_boxes(store => {
    _ = store.count("2026-03-31", 600)
    _ = store.receive("2026-04-10", 5, "piece", 30)
    _ = store.issue("2026-05-01", 900, "piece")
    _ = store.count("2026-06-30", 200)
    expect store.gaps() == ["-400", "95"]
    expect store.clerk.get("/counts/5/proposals").int_at("proposals.size") == 0

    expect effect_of(write_off(store.supervisor, 2, request_for(-400)), [])
      == "495 to 495, 2 to 1, 105 to -295, 35.00 to 0.00, -35.00"
    found = store.clerk.get("/counts/5/proposals")
    expect found.int_at("proposals.size") == 1 and found.int_at("proposals.0.movement_id") == 3
    expect approve(store.supervisor, 5, 3, "box", 500).status() == 201
    expect store.gaps() == ["0", "0"] and store.stock() == `{"pieces":200,"value":12.00}`
  })
}

test "closed books refuse whatever would change them, and take what comes after the count" {
  with_ten_boxes(store => {
    _ = store.count("2026-02-28", 990)
    _ = store.count("2026-03-31", 900)
    _ = store.issue("2026-03-31", 100, "piece")
    expect effect_of(write_off(store.supervisor, 3, request_for(-100)), [])
      == "110 to 10, 2 to 1, 900 to 800, 45.00 to 40.00, -5.00"
    expect columns(store.clerk.get("/items/1/movements"), ["kind"])
      == ["receipt", "write_off", "issue"]

    for refused in [
      store.issue("2026-03-30", 1, "piece"),
      write_off(store.supervisor, 2, request_for(-10)),
      store.supervisor.post("/counts/3/void", ""),
      resize(store.supervisor, "box", 50, "2026-01-01"),
    ] {
      expect conflict_of(refused) == "books_closed"
    }

    expect store.receive("2026-03-31", 2, "box", 12).status() == 201
    expect resize(store.supervisor, "box", 50, "2026-03-31").int_at("rebooked") == 1
    expect store.stock() == `{"pieces":900,"value":52.00}`
    expect store.clerk.get("/counts/2/proposals").int_at("proposals.size") == 0
    expect store.supervisor.post("/counts/2/void", "").status() == 204

    // A late count sees the write-off only if it comes after that write-off's count.
    expect store.count("2026-03-30", 1000).int_at("gap") == 0
    expect store.count("2026-03-31", 900).int_at("gap") == 0
  })
}

test "a write-off closes only its own item, and is listed there and for the store" {
  with_three_items(sue => {
    expect write_off(sue, 6, request_for(800, 8)).int_at("item_id") == 2
    expect columns(sue.get("/discrepancies"), ["item_id", "gap"]) == ["1 900", "3 700"]
    issue = movement("issue", "2027-01-20", 1, "piece").finish()
    expect [1, 2, 3].map(id => conflict_of(sue.post("/items/{id}/movements", issue)))
      == ["201", "books_closed", "201"]

    expect write_off(sue, 2, request_for(901, 9)).status() == 201
    expect [1, 2, 3].map(id => sue.get("/items/{id}/write-offs").int_at("items.size")) == [1, 1, 0]
    first = sue.get("/write-offs?limit=1")
    expect columns(first, ["id", "item_id"]) == ["1 2"]
    expect columns(sue.get("/write-offs?after={first.text_at("next")}"), ["id", "item_id"])
      == ["2 1"]
  })
}

test "opening stock is valued like a receipt, but is no evidence and can't be corrected" {
  with_box_of(100, "2026-01-01", store => {
    _ = store.count("2026-01-02", 250)
    expect write_off(store.supervisor, 1, request_for(250)).status() == 400
    expect write_off(store.supervisor, 1, request_for(250, 25)).json_at("value") == "25.00"
    expect store.stock() == `{"pieces":250,"value":25.00}`
    expect columns(store.clerk.get("/items/1/movements"), ["id", "place", "quantity", "total_paid"])
      == ["2 1 250 25.00"]

    _ = store.receive("2026-01-05", 10, "box", 50)
    _ = store.issue("2026-02-01", 200, "piece")
    expect store.stock() == `{"pieces":1050,"value":55.00}`

    _ = store.receive("2026-02-20", 12, "piece", 60)
    _ = store.count("2026-03-31", 2250)
    found = store.clerk.get("/counts/6/proposals")
    expect found.int_at("proposals.size") == 1 and found.int_at("proposals.0.movement_id") == 5
    expect found.json_at("proposals.0.usual") == `{"pieces":1000,"price_per_piece":0.050000}`
    expect conflict_of(approve(store.supervisor, 6, 2, "box", 25_000)) == "not_correctable"
  })
}

test "a write-off is checked up to its limits, and only a supervisor's route books one" {
  with_store(store => {
    billion = 1_000_000_000
    _ = store.count("2027-02-01", billion)
    for body in [request_for(billion + 1, 1), request_for(-billion - 1), request_for(5, -1)] {
      expect write_off(store.supervisor, 1, body).status() == 400
    }

    for (reason, value, status) in [
      (0, "1", 400),
      (201, "1", 400),
      (1, "1.005", 400),
      (1, "1000000000.01", 400),
      (200, "1000000000", 201),
    ] {
      body = "\{\"gap\":{billion},\"reason\":\"{"é".repeat(reason)}\",\"value\":{value}}"
      expect store.supervisor.post("/counts/1/write-offs", body).status() == status
    }

    void = store.count("2027-01-01", 5).int_at("id")
    _ = store.supervisor.post("/counts/{void}/void", "")
    expect conflict_of(write_off(store.supervisor, void, request_for(-1))) == "count_is_void"
    expect write_off(store.supervisor, 99, request_for(-1)).status() == 404
    expect store.clerk.get("/items/2/write-offs").status() == 404
    typed = movement("write_off", "2027-02-02", 1, "piece").finish()
    expect store.supervisor.post("/items/1/movements", typed).status() == 400
  })
}

test "a write-off's preview doesn't use up its idempotency key" {
  with_loss(store => {
    supervisor = store.supervisor.with_header("idempotency-key", "breakage")
    expect write_off(supervisor, 3, request_for(-60).put("preview", true)).status() == 200
    saved = write_off(supervisor, 3, request_for(-60))
    repeat = write_off(supervisor, 3, request_for(-60))
    expect (saved.status(), repeat.status()) == (201, 201) and repeat.body == saved.body
  })
}

fn undo(client: TestClient, id: Int) -> Reply { client.post("/write-offs/{id}/undo", "") }

test "write-offs are undone from the latest back, which lets a hidden mistake be corrected" {
  with_ten_boxes(store => {
    sue = store.supervisor
    _ = store.receive("2026-02-20", 12, "piece", 60)
    _ = store.count("2026-03-31", 2200)
    _ = store.count("2026-06-30", 2190)
    expect conflict_of(write_off(sue, 3, request_for(1188, 59.40))) == "explained"
    first = write_off(sue, 3, request_for(1188, 59.40).put("anyway", true))
    expect effect_of(first, ["anyway"])
      == "true, 2366 to 10, 2 to 1, 1012 to 2200, 110.00 to 169.40, 59.40"
    expect write_off(sue, 4, request_for(-10)).json_at("value_change") == "-0.50"
    for refused in [approve(sue, 3, 2, "box", 1200), undo(sue, 1)] {
      expect conflict_of(refused) == "books_closed"
    }

    expect undo(sue, 2).json_at("undo_value_change") == "0.50"
    expect conflict_of(store.issue("2026-03-30", 1, "piece")) == "books_closed"
    undone = undo(admin(), 1)
    expect undone.status() == 200
      and undone.body
        == first.body.trim_suffix("}")
          + `,"undone_by":1,"undone_at":`
          + undone.json_at("undone_at")
          + `,"undo_value_change":-59.40}`
    expect store.gaps() == ["1188", "1178"]
    for id in [1, 2] { expect conflict_of(undo(sue, id)) == "already_undone" }

    expect approve(sue, 3, 2, "box", 1200).status() == 201
    expect write_off(sue, 4, request_for(-10)).status() == 201
    expect store.stock() == `{"pieces":2190,"value":109.50}`
    for id in [1, 2] { expect conflict_of(undo(sue, id)) == "already_undone" }
    expect columns(store.clerk.get("/items/1/movements"), ["role", "change", "booked_by"]) == [
      "original 1000 2",
      "original 12 2",
      "reversal -12 3",
      "replacement 1200 3",
      "original 1188 3",
      "reversal -1188 1",
      "original -10 3",
      "reversal 10 3",
      "original -10 3",
    ]
    listed = store.clerk.get("/write-offs")
    expect listed.int_at("items.size") == 3 and listed.body.count("undone_by") == 2
    expect listed.json_at("items.0") == undone.body
  })
}

test "two counts of one date are written off apart, and of eight who undo one, one does" {
  with_ten_boxes(store => {
    for pieces in [900, 950] { _ = store.count("2026-03-31", pieces) }
    expect write_off(store.supervisor, 2, request_for(-100)).status() == 201
    expect store.gaps() == ["0", "50"]
    expect write_off(store.supervisor, 3, request_for(50, 0)).status() == 201
    expect store.gaps() == ["0", "0"] and store.stock() == `{"pieces":950,"value":45.00}`

    expect undo(store.clerk, 2).status() == 403 and undo(store.supervisor, 3).status() == 404
    supervisors = List.filled_by(8, at => add_account("sam-{at}", :supervisor))
    outcomes = tasks.map_index(8, at => conflict_of(undo(supervisors[at], 2)))
    expect outcomes.count(outcome => outcome == "200") == 1
    expect outcomes.count(outcome => outcome == "already_undone") == 7
    expect store.gaps() == ["0", "50"]
  })
}

test "an undo may overdraw the books, and leaves its count free to be made void" {
  with_store(store => {
    _ = store.count("2027-01-02", 250)
    _ = write_off(store.supervisor, 1, request_for(250, 25))
    _ = store.issue("2027-01-03", 200, "piece")
    expect undo(store.supervisor, 1).json_at("undo_value_change") == "-5.00"
    expect store.stock() == `{"pieces":-200,"value":0.00}`
    expect store.issue("2027-01-01", 1, "piece").status() == 201
    expect store.supervisor.post("/counts/1/void", "").status() == 204
    expect store.clerk.get("/write-offs").int_at("items.size") == 1
  })
}

// Each of these would change count 2's gap or make it void, and so stop its write-off.
fn Store.disturb(self, choice: Int) -> Reply {
  match choice {
    0 => @issue("2026-02-01", 5, "piece")
    1 => approve(admin(), 2, 1, "piece", 10)
    2 => resize(admin(), "box", 50, "2026-01-01")
    else => admin().post("/counts/2/void", "")
  }
}

test "of a write-off and a change to the books before its count, only one is saved" {
  with_ten_boxes(store => {
    _ = store.count("2026-03-31", 20)
    (choice, first) = (each(0..4), each(0, 1))
    replies = tasks.map_index(2, task => {
      if task == first { return write_off(store.supervisor, 2, request_for(-980)) }
      store.disturb(choice)
    })

    (written_off, disturbed) = (replies[first], replies[1 - first])
    if written_off.status() == 201 {
      expect conflict_of(disturbed) == "books_closed" and store.gaps() == ["0"]
      expect store.stock() == written_off.json_at("after.stock")
    } else {
      expect conflict_of(written_off) == if choice == 3 { "count_is_void" } else { "gap_changed" }
      expect disturbed.status() < 300 and store.clerk.get("/write-offs").int_at("items.size") == 0
    }
  })
}

test "of an undo and a later count's write-off, only one is saved" {
  with_loss(store => {
    _ = store.count("2026-06-30", 600)
    _ = write_off(store.supervisor, 3, request_for(-60))
    first = each(0, 1)
    replies = tasks.map_index(2, task => {
      if task == first {
        undo(store.supervisor, 1)
      } else {
        write_off(admin(), 4, request_for(-40))
      }
    })

    outcome = [conflict_of(replies[first]), conflict_of(replies[1 - first])] + store.gaps()
    expect outcome.join(" ") is "200 gap_changed -60 -100" | "books_closed 201 0 0"
  })
}

// A request may still be under way, so both tables are read at one moment.
fn records_undos_and_entries() -> Text {
  counted = test_db.rows("""
    select concat_ws(' ', count(*), count(undone_by), (select count(*) from movement)) from write_off
    """)
  counted[0][0] else panic("concat_ws is never null")
}

test "whatever fails, a retried write-off is saved whole and once" {
  set_time_limit(5m)
  with_loss(store => {
    supervisor = store.supervisor.with_header("idempotency-key", "breakage")
    _ = simulate(() => write_off(supervisor, 3, request_for(-60)))
    expect records_undos_and_entries() is "0 0 2" | "1 0 3"
    expect write_off(supervisor, 3, request_for(-60)).json_at("value_change") == "-3.00"
    expect records_undos_and_entries() == "1 0 3"
  })
}

test "whatever fails, a retried undo is saved whole and once" {
  set_time_limit(5m)
  with_loss(store => {
    _ = write_off(store.supervisor, 3, request_for(-60))
    supervisor = store.supervisor.with_header("idempotency-key", "found-them")
    _ = simulate(() => undo(supervisor, 1))
    expect records_undos_and_entries() is "1 0 3" | "1 1 4"
    expect undo(supervisor, 1).json_at("undo_value_change") == "3.00"
    expect records_undos_and_entries() == "1 1 4"
  })
}

fn cancellation_of(movement_id: Int, reason: Str = "Entered twice") -> json.Writer {
  json.object().put("movement_id", movement_id).put("reason", reason)
}

fn cancel(client: TestClient, movement_id: Int) -> Reply {
  client.post("/items/1/cancellations", cancellation_of(movement_id).finish())
}

fn preview_cancelling(client: TestClient, movement_id: Int) -> Reply {
  client.post("/items/1/cancellations", cancellation_of(movement_id).put("preview", true).finish())
}

// Entries 2 and 3 are one delivery, and count 4 finds it once.
fn with_duplicate(scene: fn(Store)) {
  with_ten_boxes(store => {
    body = movement("receipt", "2026-02-01", 10, "box")
      .put("total_paid", 80)
      .put("reference", "DN-7")
      .finish()
    for _ in 0..2 { _ = store.clerk.post("/items/1/movements", body) }
    expect store.count("2026-03-31", 2000).int_at("id") == 4
    scene(store)
  })
}

test "a preview shows what a cancellation would do, and of eight who then send it, one does that" {
  with_duplicate(store => {
    without = store.answers()
    shown = preview_cancelling(store.supervisor, 3)
    expect shown.status() == 200
      and shown.body
        == [
          `{"movement_id":3,"reason":"Entered twice","before":`,
          `{"total_gap":1000,"disagreeing_counts":1,"stock":{"pieces":3000,"value":210.00}},`,
          `"after":{"total_gap":0,"disagreeing_counts":0,"stock":{"pieces":2000,"value":130.00}},`,
          `"value_change":-80.00}`,
        ].join("")
    unexplained = cancellation_of(3, reason: "").finish()
    expect store.supervisor.post("/items/1/cancellations", unexplained).status() == 400
    expect cancel(store.clerk, 3).status() == 403
    expect preview_cancelling(store.clerk, 3).status() == 403
    expect store.answers() == without and store.stock() == shown.json_at("before.stock")

    supervisors = List.filled_by(8, at => add_account("sam-{at}", :supervisor))
    replies = tasks.map_index(8, at => cancel(supervisors[at], 3))
    [saved] = replies.filter(reply => reply.status() == 201) else panic("just one is saved")
    expect replies.count(reply => conflict_of(reply) == "not_cancellable") == 7
    by = 4 + (replies.find_where(reply => reply.status() == 201) else panic("one is saved"))
    expect saved.body
      == `{"id":1,"movement_id":3,"reversal_id":5,`
        + shown.body.trim_prefix(`{"movement_id":3,`).trim_suffix("}")
        + ",\"approved_by\":{by},\"approved_at\":{saved.json_at("approved_at")}}"

    listed = store.clerk.get("/items/1/movements")
    expect columns(listed, ["id", "role", "is_reversed", "date", "place", "change", "total_paid"])
      == [
        "1 original false 2026-01-05 1 1000 50.00",
        "2 original false 2026-02-01 2 1000 80.00",
        "3 original true 2026-02-01 3 1000 80.00",
        "5 reversal false 2026-02-01 3 -1000 -80.00",
      ]
    expect listed.text_at("items.3.reference") == "DN-7"
      and listed.int_at("items.3.booked_by") == by
    expect store.stock() == shown.json_at("after.stock")
    expect store.clerk.get("/discrepancies").int_at("items.size") == 0
    expect store.clerk.get("/items/1/cancellations").json_at("items") == "[{saved.body}]"
  })
}

test "a wrong price is mended by cancelling the receipt and booking it anew" {
  with_box_of(100, "2026-01-01", store => {
    _ = store.receive("2026-01-05", 10, "box", 500)
    _ = store.issue("2026-02-01", 300, "piece")
    _ = store.count("2026-03-31", 700)
    expect effect_of(cancel(store.supervisor, 1), [])
      == "0 to 1000, 0 to 1, 700 to -300, 350.00 to 0.00, -350.00"
    expect store.receive("2026-01-05", 10, "box", 50).status() == 201
    expect store.gaps() == ["0"] and store.stock() == `{"pieces":700,"value":35.00}`
  })
}

test "a cancelled issue is neither proposed nor resized" {
  with_ten_boxes(store => {
    for _ in 0..2 { _ = store.issue("2026-02-01", 2, "box") }
    _ = store.count("2026-03-31", 800)
    expect store.clerk.get("/counts/4/proposals").int_at("proposals.size") == 2
    expect effect_of(cancel(store.supervisor, 3), [])
      == "200 to 0, 1 to 0, 600 to 800, 30.00 to 40.00, 10.00"
    expect store.gaps() == ["0"]
    expect store.clerk.get("/counts/4/proposals").int_at("proposals.size") == 0

    expect store.supervisor.post("/counts/4/void", "").status() == 204
    expect resize(store.supervisor, "box", 50, "2026-01-01").int_at("rebooked") == 2
    expect store.stock() == `{"pieces":400,"value":40.00}`
    expect store.entries().last_items(2) == ["original -200", "reversal 200"]
  })
}

test "a replacement can be cancelled, but not its original, a reversal or another item's entry" {
  with_box_of(100, "2026-01-01", store => {
    sue = store.supervisor
    _ = store.receive("2026-02-20", 12, "piece", 60)
    _ = store.count("2026-03-31", 1200)
    expect approve(sue, 2, 1, "box", 1200).int_at("replacement_id") == 4
    _ = sue.post("/items", `{"code":"M8","name":"M8 screw"}`)
    receipt = movement("receipt", "2026-02-20", 12, "piece").put("total_paid", 60).finish()
    expect sue.post("/items/2/movements", receipt).int_at("id") == 5

    without = store.answers()
    for id in [1, 3, 5, 2, 0, -1, Int.max_value()] {
      expect conflict_of(cancel(sue, id)) == "not_cancellable"
      expect conflict_of(preview_cancelling(sue, id)) == "not_cancellable"
    }

    expect store.answers() == without

    saved = cancel(sue, 4)
    expect effect_of(saved, []) == "0 to 1200, 0 to 1, 1200 to 0, 60.00 to 0.00, -60.00"
    expect store.entries() == ["original 12", "reversal -12", "replacement 1200", "reversal -1200"]
    expect conflict_of(cancel(sue, saved.int_at("reversal_id"))) == "not_cancellable"
    expect conflict_of(approve(sue, 2, 4, "piece", 12)) == "not_correctable"
    expect sue.delete("/items/1/pack-sizes/1").status() == 409
    expect add_pack(sue, "box", 50, "2026-02-20").status() == 409
  })
}

test "a cancelled entry is no evidence of what's usual" {
  with_ten_boxes(store => {
    _ = store.receive("2026-01-20", 40, "box", 800)
    _ = store.receive("2026-02-20", 12, "piece", 60)
    _ = store.count("2026-03-31", 2200)
    expect effect_of(cancel(store.supervisor, 2), []).starts_with("2812 to 1188,")
    found = store.clerk.get("/counts/4/proposals")
    expect found.int_at("proposals.size") == 1 and found.int_at("proposals.0.movement_id") == 3
    expect found.text_at("proposals.0.unit") == "box"
    expect found.json_at("proposals.0.usual") == `{"pieces":1000,"price_per_piece":0.050000}`
  })
}

test "an entry in closed books is only cancelled once they're reopened, and a write-off never" {
  with_ten_boxes(store => {
    sue = store.supervisor
    _ = store.issue("2026-03-31", 300, "piece")
    _ = store.count("2026-03-31", 640)
    _ = store.issue("2026-03-31", 5, "piece")
    expect write_off(sue, 3, request_for(-60)).status() == 201
    expect [1, 2, 5].map(id => conflict_of(preview_cancelling(sue, id)))
      == ["books_closed", "books_closed", "not_cancellable"]
    expect [1, 2, 5, 4].map(id => conflict_of(cancel(sue, id)))
      == ["books_closed", "books_closed", "not_cancellable", "201"]
    expect store.gaps() == ["0"]

    expect undo(sue, 1).status() == 200
    expect [5, 7, 2].map(id => conflict_of(cancel(sue, id)))
      == ["not_cancellable", "not_cancellable", "201"]
    expect write_off(sue, 3, request_for(-360)).status() == 201
    expect conflict_of(cancel(sue, 2)) == "not_cancellable"
  })
}

test "a reversal takes its entry's side of a count on that date, and one booked anew comes last" {
  with_ten_boxes(store => {
    _ = store.count("2026-01-05", 1000)
    expect cancel(store.supervisor, 1).int_at("after.total_gap") == 1000
    _ = store.receive("2026-01-05", 10, "box", 55)
    expect store.gaps() == ["1000"] and store.count("2026-01-05", 1000).int_at("gap") == 0
  })
}

test "a cancellation changes only its own item, and is listed there by id" {
  with_three_items(sue => {
    issue = movement("issue", "2027-01-02", 1, "piece").finish()
    late = sue.post("/items/2/movements", issue).int_at("id")
    for id in [8, late] {
      expect sue.post("/items/2/cancellations", cancellation_of(id).finish()).status() == 201
    }

    expect columns(sue.get("/discrepancies"), ["item_id", "gap"]) == ["1 900", "2 1000", "3 700"]
    expect [1, 3].map(id => sue.get("/items/{id}/cancellations").int_at("items.size")) == [0, 0]
    first = sue.get("/items/2/cancellations?limit=1")
    rest = sue.get("/items/2/cancellations?after={first.text_at("next")}")
    expect [first, rest].flat_map(page => columns(page, ["id", "movement_id"]))
      == ["1 8", "2 {late}"]
    expect sue.get("/items/4/cancellations").status() == 404
    expect sue.post("/items/4/cancellations", cancellation_of(8).finish()).status() == 404
  })
}

test "a cancellation needs a reason of up to 200 characters, even to be previewed" {
  with_ten_boxes(store => {
    (is_preview, longest) = (each(false, true), "é".repeat(200))
    missing = json.object().put("movement_id", 1)
    for body in [missing, cancellation_of(1, longest + "e"), cancellation_of(1, "a\0b")] {
      refused = body.put("preview", is_preview).finish()
      expect store.supervisor.post("/items/1/cancellations", refused).status() == 400
    }

    accepted = cancellation_of(1, longest).put("preview", is_preview).finish()
    expect store.supervisor.post("/items/1/cancellations", accepted).text_at("reason") == longest
  })
}

test "a cancellation's preview doesn't use up its idempotency key" {
  with_duplicate(store => {
    supervisor = store.supervisor.with_header("idempotency-key", "dn-7")
    expect preview_cancelling(supervisor, 3).status() == 200
    (saved, repeat) = (cancel(supervisor, 3), cancel(supervisor, 3))
    expect (saved.status(), repeat.status()) == (201, 201) and repeat.body == saved.body
  })
}

// Each of these would reverse entry 1, or close the books on it.
fn rival(choice: Int) -> Reply {
  match choice {
    0 => approve(admin(), 2, 1, "piece", 10)
    1 => resize(admin(), "box", 50, "2026-01-01")
    else => write_off(admin(), 2, request_for(-980))
  }
}

test "whatever races a cancellation, the entry is reversed at most once, and the report is true" {
  with_ten_boxes(store => {
    _ = store.count("2026-03-31", 20)
    (choice, first) = (each(0..3), each(0, 1))
    replies = tasks.map_index(2, task => {
      if task == first { cancel(store.supervisor, 1) } else { rival(choice) }
    })

    (cancelled, other) = (replies[first], replies[1 - first])
    if cancelled.status() == 201 {
      expect conflict_of(other) == ["not_correctable", "201", "gap_changed"][choice]
      expect store.entries() == ["original 1000", "reversal -1000"]
      expect effect_of(cancelled, []) == "980 to 20, 1 to 1, 1000 to 0, 50.00 to 0.00, -50.00"
    } else {
      expect conflict_of(cancelled) == if choice == 2 { "books_closed" } else { "not_cancellable" }
      expect other.status() == 201 and store.gaps() == [["10", "-480", "0"][choice]]
      expect store.clerk.get("/items/1/cancellations").int_at("items.size") == 0
    }
  })
}

test "of two cancellations at once, the second starts from the books that the first left" {
  with_duplicate(store => {
    supervisors = [store.supervisor, admin()]
    _ = tasks.map_index(2, at => cancel(supervisors[at], 2 + at))
    expect columns(store.clerk.get("/items/1/cancellations"), [
      "before.stock.value", "after.stock.value",
    ]) == ["210.00 130.00", "130.00 50.00"]
  })
}

test "whatever fails, a retried cancellation is saved whole and once" {
  set_time_limit(5m)
  with_duplicate(store => {
    supervisor = store.supervisor.with_header("idempotency-key", "dn-7")
    _ = simulate(() => cancel(supervisor, 3))

    // It may still be under way, so both tables are read at one moment.
    saved = test_db.rows("select (select count(*) from cancellation), count(*) from movement")
    expect saved == [["0", "3"]] or saved == [["1", "4"]]
    expect cancel(supervisor, 3).json_at("value_change") == "-80.00"
    expect store.entries().size == 4
    expect store.clerk.get("/items/1/cancellations").int_at("items.size") == 1
  })
}

// Returns a count's proposals without their ids, which differ from one item to another.
fn proposals_for(count_id: Int) -> List<Text> {
  found = admin().get("/counts/{count_id}/proposals")
  List.filled_by(found.int_at("proposals.size"), at => {
    found.json_at("proposals.{at}").cut(',').1 else panic("it has more than an id")
  })
}

test "once an entry is cancelled, an item reads like one that never had it" (
  stray: Delivery,
  deliveries: [Delivery; 6],
) {
  set_time_limit(5m)
  with_box_of(10, "2026-01-01", store => {
    _ = admin().post("/items", `{"code":"M8","name":"M8 screw"}`)
    _ = admin().post("/items/2/pack-sizes", size_of("box", 10, "2026-01-01").finish())
    (date, unit) = ("2026-01-0{stray.day}", if stray.is_in_boxes { "box" } else { "piece" })
    booked = if stray.is_taken_out {
      store.issue(date, stray.quantity, unit)
    } else {
      store.receive(date, stray.quantity, unit, 77)
    }

    // This count is so far off that any receipt in pieces is a suspect.
    counts = ["/items/1", "/items/2"].map(item => {
      keep_shelf(item, deliveries, _ => 10)
      admin().post("{item}/counts", `{"date":"2026-01-09","pieces":1000}`).int_at("id")
    })

    expect cancel(store.supervisor, booked.int_at("id")).status() == 201
    expect books_of("/items/1") == books_of("/items/2")
    expect proposals_for(counts[0]) == proposals_for(counts[1])
  })
}

test "a preview that's asked for in the address is refused, and so is a filter that isn't one" {
  with_ten_boxes(store => {
    _ = store.receive("2026-02-20", 12, "piece", 60)
    _ = store.count("2026-03-31", 2200)
    for (path, body) in [
      ("/items/1/cancellations", cancellation_of(2).finish()),
      ("/counts/3/corrections", `{"movement_id":2,"unit":"box","pieces":1200}`),
      ("/items/1/resizes", size_of("box", 200, "2026-01-01").finish()),
      ("/counts/3/write-offs", request_for(1188, 59.40).put("anyway", true).finish()),
    ] {
      expect store.supervisor.post("{path}?preview=true", body).status() == 400
    }

    expect store.entries().size == 2 and store.stock() == `{"pieces":1012,"value":110.00}`
    for path in ["/items/1/stock?date=2026-01-01", "/items?cod=M6"] {
      expect store.clerk.get(path).status() == 400
    }

    first = store.clerk.get("/items/1/movements?limit=1")
    rest = store.clerk.get("/items/1/movements?after={first.text_at("next")}")
    expect columns(first, ["id"]) == ["1"] and columns(rest, ["id"]) == ["2"]
    expect columns(store.clerk.get("/items?code=M6"), ["id"]) == ["1"]
  })
}

test "an undo, a void, a size's removal and a new token have no preview, and refuse to give one" {
  with_ten_boxes(store => {
    (sue, asked) = (store.supervisor, `{"preview": true}`)
    _ = store.count("2026-03-31", 900)
    expect write_off(sue, 2, request_for(-100)).status() == 201
    expect sue.post("/write-offs/1/undo", asked).status() == 400
    expect store.stock() == `{"pieces":900,"value":45.00}`
    expect sue.post("/write-offs/1/undo", `{}`).status() == 200

    expect sue.post("/counts/2/void", asked).status() == 400
    expect not store.clerk.get("/items/1/counts").contains("voided_by")
    expect sue.post("/counts/2/void", "").status() == 204

    unused = add_pack(sue, "bag", 10, "2026-01-01").int_at("id")
    expect sue.call("DELETE", "/items/1/pack-sizes/{unused}", asked).status() == 400
    expect admin().post("/accounts/2/token", asked).status() == 400
    expect store.issue("2026-04-01", 1, "bag").int_at("change") == -10
    expect admin().post("/accounts/2/token", " \{ }\n").status() == 201
  })
}

// One request for each route that writes. After `with_mistake`, each is accepted in its turn.
const each_write: List<(Text, Text, Text)> = [
  ("POST", "/accounts", `{"name":"bo","role":"clerk"}`),
  ("POST", "/accounts/4/token", ""),
  ("POST", "/items", `{"code":"M8","name":"M8 screw"}`),
  ("POST", "/items/1/pack-sizes", `{"unit":"bag","pieces":10,"valid_from":"2027-01-01"}`),
  ("POST", "/items/1/resizes", `{"unit":"bag","pieces":20,"valid_from":"2027-01-01"}`),
  ("DELETE", "/items/1/pack-sizes/2", ""),
  (
    "POST",
    "/items/1/movements",
    `{"kind":"issue","date":"2027-02-04","quantity":1,"unit":"piece"}`,
  ),
  ("POST", "/items/1/counts", `{"date":"2027-02-27","pieces":1190}`),
  ("POST", "/counts/5/corrections", `{"movement_id":3,"unit":"box","pieces":1200}`),
  ("POST", "/counts/5/write-offs", `{"gap":1,"reason":"Found","value":1}`),
  ("POST", "/write-offs/1/undo", ""),
  ("POST", "/items/1/cancellations", `{"movement_id":6,"reason":"Never issued"}`),
  ("POST", "/counts/5/void", ""),
]

const stray_queries: List<Text> = [
  "preview=true", "preview", "preview=", "%70review=true", "Limit=1", "=1",
  "limit=1&date=2027-01-01",
]

fn every_table() -> List<List<Text?>> {
  test_db.rows("""
    select query_to_xml(format('table %I', tablename), true, false, '')::text
    from pg_tables where schemaname = current_schema() order by tablename
    """)
}

test "no write saves anything if it's sent a name or a body that it doesn't take" {
  with_mistake(_ => {
    for (method, pattern) in served_routes().filter(((method, _)) => method != "GET") {
      paths = fill_in_path(pattern, ["1", "2", "4", "5"])
      expect each_write.any(write => write.0 == method and paths.has(write.1))
    }

    var served = List<Text>()
    for (method, path, body) in each_write {
      before = every_table()
      queries = stray_queries + ["limit=1", "after=", "code=M6"]
      strays = queries.map(query => ("{path}?{query}", copy body))
        + if body.is_empty() {
          [`{"preview":true}`, `{"":null}`, `{}{}`, "[]", "null", "0", " ", "preview=true"].map(
            other => (copy path, copy other)
          )
        } else {
          [(copy path, `{"dry_run":true,` + body[1..])]
        }

      for (target, sent) in strays {
        if admin().call(method, target, sent).status() != 400 {
          served.push("{method} {target} {sent}")
        }
      }

      expect served == [] and every_table() == before
      expect admin().call(method, path, body).status() < 300 and every_table() != before
    }
  })
}

test "a list takes `after` and `limit`, the items also `code`, and no read takes another name" {
  with_mistake(_ => {
    for (method, pattern) in served_routes() {
      if method != "GET" or pattern == "/healthz" { continue }
      path = fill_in_path(pattern, [if pattern.starts_with("/counts") { "5" } else { "1" }])[0]
      plain = admin().get(path)
      is_list = plain.body.starts_with(`{"items":`)
      taken = [("", true), ("after=&%6cimit=100&", is_list), ("code=M6", path == "/items")]
      for (query, is_taken) in taken + stray_queries.map(query => (query[..], false)) {
        reply = admin().get("{path}?{query}")
        expect (path, query, reply.status()) == (path, query, if is_taken { 200 } else { 400 })
        if is_taken { expect reply.body == plain.body }
      }
    }

    expect anonymous().get("/healthz?probe=1").status() == 200
    expect anonymous().get("/items?probe=1").status() == 401
  })
}

fn ten_boxes(date: Str, total_paid: Int, in_place_of: Int?) -> Text {
  body = movement("receipt", date, 10, "box").put("total_paid", total_paid)
  (if in_place_of is some(id) { body.put("in_place_of", id) } else { body }).finish()
}

fn rebook(client: TestClient, date: Str, total_paid: Int, in_place_of: Int?) -> Reply {
  client.post("/items/1/movements", ten_boxes(date, total_paid, in_place_of))
}

// Entry 2 was booked at 500.00 for 50.00, ahead of entry 3 and count 4, and entry 6 reverses it.
fn with_wrong_price_cancelled(scene: fn(Store)) {
  with_box_of(100, "2026-01-01", store => {
    _ = store.receive("2026-01-05", 10, "piece", 5)
    for paid in [500, 80] { _ = store.receive("2026-03-31", 10, "box", paid) }
    _ = store.count("2026-03-31", 2010)
    _ = store.issue("2026-04-01", 1010, "piece")
    expect cancel(store.supervisor, 2).int_at("reversal_id") == 6
    scene(store)
  })
}

test "a receipt that's booked in a cancelled one's place comes before that day's later entries" {
  with_wrong_price_cancelled(store => {
    booked = rebook(store.clerk, "2026-03-31", 50, in_place_of: 2)
    expect booked.status() == 201 and booked.int_at("in_place_of") == 2
    expect store.gaps() == ["0"] and proposals_for(4) == []
    expect store.stock() == `{"pieces":1000,"value":80.00}`

    listed = store.clerk.get("/items/1/movements")
    expect columns(listed, ["id", "role"])
      == ["1 original", "2 original", "6 reversal", "7 original", "3 original", "5 original"]
    expect listed.json_at("items.3") == booked.body and listed.body.count("in_place_of") == 1
  })
}

test "without in_place_of, that receipt comes last on its date" {
  with_wrong_price_cancelled(store => {
    expect not rebook(store.clerk, "2026-03-31", 50, in_place_of: none).contains("in_place_of")
    expect store.gaps() == ["1000"] and store.stock() == `{"pieces":1000,"value":50.00}`
  })
}

test "only a cancelled entry of that item and date gives up its place, and to one of eight" {
  with_wrong_price_cancelled(store => {
    sue = store.supervisor
    expect rebook(store.clerk, "2026-03-31", 50, in_place_of: 2).int_at("id") == 7
    _ = sue.post("/items", `{"code":"M8","name":"M8 screw"}`)
    issue = movement("issue", "2026-03-31", 1, "piece").finish()
    foreign = sue.post("/items/2/movements", issue).int_at("id")
    expect sue.post("/items/2/cancellations", cancellation_of(foreign).finish()).status() == 201
    for id in [2, 6, 3, foreign, 4, 7, 0, -1, Int.max_value()] {
      expect conflict_of(rebook(store.clerk, "2026-03-31", 50, id)) == "not_replaceable"
    }

    expect cancel(sue, 7).status() == 201
    for (date, id) in [("2026-03-30", 7), ("2026-04-01", 7), ("2026-03-31", 2)] {
      expect conflict_of(rebook(store.clerk, date, 55, id)) == "not_replaceable"
    }

    clerks = List.filled_by(8, at => add_account("cy-{at}", :clerk))
    outcomes = tasks.map_index(8, at => conflict_of(rebook(clerks[at], "2026-03-31", 55, 7)))
    expect outcomes.count(outcome => outcome == "201") == 1
    expect outcomes.count(outcome => outcome == "not_replaceable") == 7
    expect store.gaps() == ["0"] and store.stock() == `{"pieces":1000,"value":80.00}`
  })
}

test "a place in closed books is only taken once they're reopened" {
  with_box_of(100, "2026-01-01", store => {
    _ = store.receive("2026-03-31", 10, "box", 500)
    _ = store.count("2026-03-31", 1000)
    _ = cancel(store.supervisor, 1)
    expect write_off(store.supervisor, 2, request_for(1000, 50)).status() == 201
    expect conflict_of(rebook(store.clerk, "2026-03-31", 50, in_place_of: 1)) == "books_closed"

    // A place that comes after the count, on its own date, is open.
    late = store.issue("2026-03-31", 1, "piece").int_at("id")
    _ = cancel(store.supervisor, late)
    _ = cancel(store.supervisor, rebook(store.clerk, "2026-03-31", 1, late).int_at("id"))

    expect undo(store.supervisor, 1).status() == 200
    expect rebook(store.clerk, "2026-03-31", 50, in_place_of: 1).status() == 201
    expect store.gaps() == ["0"] and store.stock() == `{"pieces":1000,"value":50.00}`
  })
}

// There are just two dates, so that most entries share theirs with others and with counts.
data Line { is_next_day: Bool, what: Booking }
data Typed { quantity: Few, is_in_boxes: Bool, total_paid: Few? }
type Booking = moved(Typed) | counted(Few)

fn Line.book(self, item: Str, in_place_of: Int? = none) -> Int {
  date = if @is_next_day { "2026-01-02" } else { "2026-01-01" }
  match @what {
    :counted(boxes) => {
      body = json.object().put("date", date).put("pieces", 10 * boxes)
      admin().post("{item}/counts", body.finish()).int_at("id")
    }
    :moved(typed) => {
      kind = if typed.total_paid is none { "issue" } else { "receipt" }
      body = movement(kind, date, typed.quantity, if typed.is_in_boxes { "box" } else { "piece" })
        .put("total_paid", typed.total_paid)
      placed = if in_place_of is some(id) { body.put("in_place_of", id) } else { body }
      admin().post("{item}/movements", placed.finish()).int_at("id")
    }
  }
}

// Item 1 gets the entry wrong twice over, and item 2 has it right from the start.
test "an entry that's booked in another's place gives the books that it would have at first" (
  earlier: [Line; 3],
  later: [Line; 4],
  attempts: [Typed; 3],
  is_next_day: Bool,
) {
  set_time_limit(5m)
  with_box_of(10, "2026-01-01", store => {
    _ = admin().post("/items", `{"code":"M8","name":"M8 screw"}`)
    _ = admin().post("/items/2/pack-sizes", size_of("box", 10, "2026-01-01").finish())
    versions = attempts.map(typed => Line { is_next_day, what: :moved(typed) })
    lines = [0, 2].map(at => earlier[..] + [versions[at]] + later[..])
    ids = List.filled_by(2, at => lines[at].map(line => line.book("/items/{at + 1}")))

    var standing = ids[0][earlier.size]
    for version in versions[1..] {
      expect cancel(store.supervisor, standing).status() == 201
      standing = version.book("/items/1", in_place_of: standing)
    }

    expect books_of("/items/1") == books_of("/items/2")
    for at, line in lines[0] {
      if line.what is :counted(_) {
        expect proposals_for(ids[0][at]) == proposals_for(ids[1][at])
      }
    }
  })
}

// Returns the error of a write-off that's refused as explained, as its preview has to be too.
fn Store.warning(self, count_id: Int, gap: Int, value: Money? = none) -> Text {
  shown = write_off(@supervisor, count_id, request_for(gap, value).put("preview", true))
  sent = write_off(@supervisor, count_id, request_for(gap, value))
  expect conflict_of(sent) == "explained" and shown.body == sent.body
  sent.text_at("error")
}

fn Store.book_boxes_in_place_of(self, id: Int, date: Str, boxes: Int, total_paid: Int) {
  expect cancel(@supervisor, id).status() == 201
  body =
    movement("receipt", date, boxes, "box").put("total_paid", total_paid).put("in_place_of", id)
  expect @clerk.post("/items/1/movements", body.finish()).status() == 201
}

test "a wrong unit that a later loss hides isn't written off, and is mended by booking it anew" {
  with_box_of(100, "2026-01-01", store => {
    _ = store.receive("2026-01-05", 20, "box", 100)
    _ = store.receive("2026-02-01", 2, "piece", 10)
    for (date, pieces) in [("03-31", 2200), ("06-30", 2000), ("09-30", 2000)] {
      _ = store.count("2026-{date}", pieces)
    }

    expect store.warning(3, 198, 9.90)
      == "Reading entry 2 in the unit box would close that gap exactly."
    expect proposals_for(3) == []
    expect conflict_of(approve(store.supervisor, 3, 2, "box", 200)) == "contradicts_counts"

    store.book_boxes_in_place_of(2, "2026-02-01", 2, 10)
    expect store.gaps() == ["0", "-200", "-200"]
    expect write_off(store.supervisor, 4, request_for(-200)).status() == 201
    expect store.gaps() == ["0", "0", "0"] and store.stock() == `{"pieces":2000,"value":100.00}`
  })
}

test "a correction that was wrongly approved is mended by booking its entry anew" {
  with_box_of(100, "2026-01-01", store => {
    for paid in [60, 1] { _ = store.receive("2026-01-05", 12, "piece", paid) }
    _ = store.count("2026-01-05", 1212)
    expect store.warning(3, 1188, 1)
      == "Reading entry 2 in the unit box would close that gap exactly."
    wrong = approve(store.supervisor, 3, 2, "box", 1200).int_at("replacement_id")

    expect cancel(store.supervisor, wrong).status() == 201
    body = movement("receipt", "2026-01-05", 12, "piece").put("total_paid", 1)
    _ = store.clerk.post("/items/1/movements", body.put("in_place_of", wrong).finish())
    expect store.gaps() == ["1188"]
    expect approve(store.supervisor, 3, 1, "box", 1200).int_at("gap_after") == 0
  })
}

test "a wrong unit whose correction would overdraw the books isn't written off either" {
  with_box_of(100, "2026-01-01", store => {
    _ = store.receive("2026-01-05", 1, "box", 5)
    _ = store.issue("2026-02-01", 2, "piece")
    _ = store.receive("2026-02-01", 10, "box", 50)
    _ = store.count("2026-03-31", 900)
    expect store.warning(4, -198) == "Reading entry 2 in the unit box would close that gap exactly."
    expect conflict_of(approve(store.supervisor, 4, 2, "box", 200)) == "negative_balance"
    expect write_off(store.supervisor, 4, request_for(-198).put("anyway", true)).status() == 201
  })
}

test "a duplicate isn't written off without `anyway`, whatever its reference" {
  with_ten_boxes(store => {
    for reference in ["DN-7", each("DN-7", "DN-8")] {
      body = movement("receipt", "2026-02-01", 10, "box").put("total_paid", 80)
      _ = store.clerk.post("/items/1/movements", body.put("reference", reference).finish())
    }

    _ = store.count("2026-03-31", 2000)
    expect store.warning(4, -1000)
      == "Cancelling entry 3 as a duplicate would close that gap exactly."
    expect write_off(store.supervisor, 4, request_for(-1000).put("anyway", true)).status() == 201
    expect store.stock() == `{"pieces":2000,"value":160.00}`
  })
}

test "a receipt of another price or date is no duplicate, and nor is one that leaves a gap" {
  with_ten_boxes(store => {
    (date, paid, pieces) = each(("02-01", 81, 2000), ("02-02", 80, 2000), ("02-01", 80, 2100))
    _ = store.receive("2026-02-01", 10, "box", 80)
    _ = store.receive("2026-{date}", 10, "box", paid)
    _ = store.count("2026-03-31", pieces)
    expect write_off(store.supervisor, 4, request_for(pieces - 3000)).status() == 201
  })
}

test "an entry's twin may be closed or come after the count, but can't be cancelled or a write-off" {
  with_ten_boxes(store => {
    sue = store.supervisor
    _ = store.issue("2026-02-01", 7, "piece")
    _ = store.count("2026-02-01", 988)
    expect write_off(sue, 3, request_for(-5)).status() == 201

    // Entry 5 is the whole of count 6's gap, and is just like the write-off.
    _ = store.issue("2026-02-01", 5, "piece")
    _ = store.count("2026-02-01", 988)
    shown = request_for(5, 1).put("preview", true).finish()
    expect sue.post("/counts/6/write-offs", shown).status() == 200
    twin = store.issue("2026-02-01", 5, "piece").int_at("id")
    expect store.warning(6, 5, 1).starts_with("Cancelling entry 5 ")
    _ = cancel(sue, twin)
    expect sue.post("/counts/6/write-offs", shown).status() == 200

    late = store.issue("2026-02-01", 7, "piece").int_at("id")
    count = store.count("2026-02-01", 983).int_at("id")
    expect store.warning(count, 7, 1).starts_with("Cancelling entry {late} ")
  })
}

test "a write-off's reason can't have a NUL, even to be previewed" {
  with_ten_boxes(store => {
    _ = store.count("2026-03-31", 900)
    body = json.object().put("gap", -100).put("reason", "a\0b").put("preview", each(true, false))
    expect write_off(store.supervisor, 2, body).status() == 400
  })
}

// Text that's drawn at large seldom has the characters that a database or JSON treats specially.
table Letter | text: Str {
  plain      | "a"
  nul        | "\0"
  newline    | "\n"
  quote      | "'"
  backslash  | "\\"
  astral     | "\u{10FFFF}"
}

test "whatever text it's sent, a preview is accepted just if saving would be" (
  letters: [Letter; 3],
) {
  set_time_limit(5m)
  text = letters.map(letter => letter.text).join("")
  with_loss(store => {
    for (path, body) in [
      ("/items/1/resizes", size_of(text, 50, "2026-06-01")),
      (
        "/items/1/cancellations",
        cancellation_of(store.issue("2026-04-01", 1, "piece").int_at("id"), text),
      ),
      ("/counts/3/write-offs", json.object().put("gap", -60).put("reason", text)),
    ] {
      shown = store.supervisor.post(path, body.put("preview", true).finish())
      saved = store.supervisor.post(path, body.finish())
      expect (shown.status(), saved.status()) is (200, 201) or shown.body == saved.body
    }
  })
}

// Everyone works in one store, so a "customer" here is a shift: a person in each role, and an item
// whose books have been through every kind of write.
fn set_up_shift(name: Str) -> Customer {
  boss = add_account("{name}-admin", :admin)
  supervisor = add_account("{name}-supervisor", :supervisor)
  clerk = add_account("{name}-clerk", :clerk)

  added = supervisor.post("/items", json.object().put("code", name).put("name", name).finish())
  item = "/items/{added.int_at("id")}"
  for (unit, pieces) in [("box", 100), ("bag", 10), ("tin", 5)] {
    size = json.object().put("unit", unit).put("pieces", pieces).put("valid_from", "2027-01-01")
    _ = supervisor.post("{item}/pack-sizes", size.finish())
  }

  receipt = movement("receipt", "2027-01-20", 12, "piece").put("total_paid", 60)
  wrong = clerk.post("{item}/movements", receipt.put("reference", name).finish()).int_at("id")
  _ = clerk.post("{item}/movements", movement("issue", "2027-01-20", 2, "piece").finish())

  // These stay uncorrected, so that the approval below also works with another entry's id.
  twin = movement("receipt", "2027-01-20", 12, "piece").put("total_paid", 60).finish()
  for _ in 0..3 { _ = clerk.post("{item}/movements", twin) }

  count = clerk.post("{item}/counts", `{"date":"2027-01-21","pieces":1200}`).int_at("id")
  miscount = clerk.post("{item}/counts", `{"date":"2027-01-22","pieces":12}`).int_at("id")
  _ = supervisor.post("/counts/{miscount}/void", "")
  expect approve(supervisor, count, wrong, "bag", 120).status() == 201
  _ = clerk.get("/counts/{count}/proposals")
  _ = clerk.post("{item}/movements", movement("issue", "2027-01-23", 1, "tin").finish())
  shown = size_of("tin", 3, "2027-01-01").put("preview", true)
  expect supervisor.post("{item}/resizes", shown.finish()).status() == 200
  resized = supervisor.post("{item}/resizes", size_of("tin", 4, "2027-01-01").finish())
  expect resized.int_at("rebooked") == 1

  stray = clerk.post("{item}/movements", twin).int_at("id")
  expect supervisor.post("{item}/cancellations", cancellation_of(stray).finish()).status() == 201
  mended = movement("issue", "2027-01-20", 1, "piece").put("in_place_of", stray).finish()
  expect clerk.post("{item}/movements", mended).status() == 201

  // Opening stock is written off before the rest, so that those entries stay open.
  for on in 1..=3 {
    opening = json.object().put("date", "2027-01-0{on}").put("pieces", on).finish()
    id = clerk.post("{item}/counts", opening).int_at("id")
    saved = write_off(supervisor, id, request_for(1, 1)).int_at("id")
    if on == 3 { expect undo(supervisor, saved).status() == 200 }
  }

  // A second discrepancy gives that list a second page.
  spare =
    supervisor.post("/items", json.object().put("code", "{name}-2").put("name", name).finish())
  _ = clerk.post("/items/{spare.int_at("id")}/counts", `{"date":"2027-01-21","pieces":1}`)
  _ = clerk.get("/discrepancies?after={clerk.get("/discrepancies?limit=1").text_at("next")}")

  Customer {
    people: [boss, supervisor, clerk],
    refused: [
      (clerk, "POST PUT PATCH DELETE /* except /items/:item_id/movements /items/:item_id/counts"),
      (clerk, "/accounts/*"),
      (supervisor, "/accounts/*"),
    ],
    never_changes: [
      ([clerk], "select id from correction"),
      ([clerk], "select id from resize"),
      ([clerk], "select id from cancellation"),
      ([clerk], "select id, undone_by from write_off"),
      ([clerk], "select id from stock_count where voided_by is not null"),
    ],
  }
}

test "each route refuses strangers, and those whose role is too low" {
  set_time_limit(5m)
  access_test.run(with_server, set_up_shift, [:shared("/*")], read_rows: test_db.rows)
}

// All 128 of `request_search.Seed` take about five minutes.
type SearchSeed = u8 where it < 4

test "no request gets a 500, or breaks a rule of the database" (seed: SearchSeed) {
  set_time_limit(5m)
  request_search.run(with_server, seed, set_up_shift)
}
