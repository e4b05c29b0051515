// The people who call the server in a scene, and a helper for each request that they send.
import json
import sql
import tasks
import server/db
import server/scenarios { Reply, TestClient, as_user, fill_in_path, served_routes }
import server/test_db
import /src/access { Role }
import /src/ledger { Money }
import /src/main { admin_token }
import ./replies { columns, conflict_of }

// ## People

pub fn with_token(name: Str, token: Str) -> TestClient {
  as_user(name).with_header("authorization", "Bearer {token}")
}

pub fn admin() -> TestClient { with_token("admin", admin_token) }

// Gives that account a new token, and signs in with it.
pub fn with_new_token(name: Str, account_id: Int, asker: TestClient = admin()) -> TestClient {
  with_token(name, asker.post("/accounts/{account_id}/token", "").text_at("token"))
}

pub fn add_account(name: Str, role: Role, asker: TestClient = admin()) -> TestClient {
  body = json.object().put("name", name).put("role", role).finish()
  with_new_token(name, asker.post("/accounts", body).int_at("id"), asker)
}

// Two people who work on one item. Each request is sent by the clerk, unless it takes a supervisor.
pub data Store { clerk: TestClient, supervisor: TestClient, item: Int = 1 }

// Has that client send every request, whatever its role.
pub fn Store.sent_by(self, client: TestClient) -> Store {
  Store { clerk: client, supervisor: client, item: @item }
}

pub fn Store.with_key(self, key: Str) -> Store {
  Store { ..self, supervisor: @supervisor.with_header("idempotency-key", key) }
}

pub fn Store.of_item(self, item: Int) -> Store { Store { ..self, item } }

// ## Writes

// An optional field is left out, so that the server's own default is tested.
fn put_if<T: json.Json>(take body: json.Writer, name: Str, value: T?) -> json.Writer {
  if value is some(given) { body.put(name, given) } else { body }
}

// Returns the same people, working on the new item.
pub fn Store.add_item(self, code: Str) -> Store {
  body = json.object().put("code", code).put("name", "{code} screw")
  @of_item(@supervisor.post("/items", body.finish()).int_at("id"))
}

fn size_body(unit: Str, pieces: Int, from: Str) -> json.Writer {
  json.object().put("unit", unit).put("pieces", pieces).put("valid_from", from)
}

pub fn Store.add_pack(self, unit: Str, pieces: Int, from: Str) -> Reply {
  @supervisor.post("/items/{@item}/pack-sizes", size_body(unit, pieces, from).finish())
}

pub fn movement_body(kind: Str, date: Str, quantity: Int, unit: Str) -> json.Writer {
  json.object().put("kind", kind).put("date", date).put("quantity", quantity).put("unit", unit)
}

pub fn Store.book(self, body: json.Writer, in_place_of: Int? = none) -> Reply {
  @clerk.post("/items/{@item}/movements", put_if(body, "in_place_of", in_place_of).finish())
}

pub fn Store.receive(
  self,
  date: Str,
  quantity: Int,
  unit: Str,
  total_paid: Int,
  reference: Text? = none,
  in_place_of: Int? = none,
) -> Reply {
  body = movement_body("receipt", date, quantity, unit).put("total_paid", total_paid)
  @book(put_if(body, "reference", reference), in_place_of)
}

pub fn Store.issue(self, date: Str, quantity: Int, unit: Str, in_place_of: Int? = none) -> Reply {
  @book(movement_body("issue", date, quantity, unit), in_place_of)
}

pub fn Store.count(self, date: Str, pieces: Int) -> Reply {
  body = json.object().put("date", date).put("pieces", pieces)
  @clerk.post("/items/{@item}/counts", body.finish())
}

pub fn Store.void(self, count_id: Int) -> Reply { @supervisor.post("/counts/{count_id}/void", "") }

pub fn Store.correct(self, count_id: Int, movement_id: Int, unit: Str, pieces: Int) -> Reply {
  body = json.object().put("movement_id", movement_id).put("unit", unit).put("pieces", pieces)
  @supervisor.post("/counts/{count_id}/corrections", body.finish())
}

pub fn Store.resize(self, unit: Str, pieces: Int, from: Str, preview: Bool? = none) -> Reply {
  body = put_if(size_body(unit, pieces, from), "preview", preview)
  @supervisor.post("/items/{@item}/resizes", body.finish())
}

pub fn Store.write_off(
  self,
  count_id: Int,
  gap: Int,
  value: Money? = none,
  reason: Str = "Stocktake",
  anyway: Bool? = none,
  preview: Bool? = none,
) -> Reply {
  var body = json.object().put("gap", gap).put("reason", reason)
  body = put_if(body, "value", value)
  body = put_if(body, "anyway", anyway)
  body = put_if(body, "preview", preview)
  @supervisor.post("/counts/{count_id}/write-offs", body.finish())
}

pub fn Store.undo(self, id: Int) -> Reply { @supervisor.post("/write-offs/{id}/undo", "") }

pub fn Store.cancel(
  self,
  movement_id: Int,
  reason: Str = "Entered twice",
  preview: Bool? = none,
) -> Reply {
  body = json.object().put("movement_id", movement_id).put("reason", reason)
  @supervisor.post("/items/{@item}/cancellations", put_if(body, "preview", preview).finish())
}

// Returns the error of a write-off that's refused as explained, as its preview has to be too.
pub fn Store.warning(self, count_id: Int, gap: Int, value: Money? = none) -> Text {
  shown = @write_off(count_id, gap, value, preview: true)
  sent = @write_off(count_id, gap, value)
  expect conflict_of(sent) == "explained" and shown.body == sent.body
  sent.text_at("error")
}

// Eight new accounts send a request at once. Returns the one reply that isn't that refusal, with
// its sender's position among the eight.
pub fn Store.race_of_eight(
  self,
  role: Role,
  refusal: Str,
  send: concurrent fn(Store) -> Reply,
) -> (Reply, Size) {
  racers = List.filled_by(8, at => @sent_by(add_account("racer-{at}", role)))
  replies = tasks.map_index(8, at => send(racers[at]))
  expect replies.count(reply => conflict_of(reply) == refusal) == 7
  winner = replies.find_where(reply => conflict_of(reply) != refusal) else panic("one is left")
  (replies[winner], winner)
}

// ## Reads

pub fn Store.entries(self) -> List<Text> {
  columns(@clerk.get("/items/{@item}/movements"), ["role", "change"])
}

pub fn Store.gaps(self) -> List<Text> { columns(@clerk.get("/items/{@item}/counts"), ["gap"]) }

pub fn Store.stock(self) -> Text { @clerk.get("/items/{@item}/stock").body }

// Returns a count's proposals without their ids, which differ from one item to another.
pub fn Store.proposals(self, count_id: Int) -> List<Text> {
  found = @clerk.get("/counts/{count_id}/proposals")
  List.filled_by(found.int_at("proposals.size"), at => {
    found.json_at("proposals.{at}").cut(',').1 else panic("it has more than an id")
  })
}

// What stands, without the ids and roles that tell a mended item from one that was right at first.
pub fn Store.books(self) -> List<Text> {
  entries =
    columns(@clerk.get("/items/{@item}/movements"), ["role", "is_reversed", "date", "change"])
  standing = entries.filter(line => not line.contains("reversal") and not line.contains("true"))
  standing.map(line => line.replace("replacement", "original"))
    + columns(@clerk.get("/items/{@item}/pack-sizes"), ["valid_from", "pieces"])
    + @gaps()
    + [@stock()]
}

// Returns what each route that reads, but the list of counts, says of item 1 and count 5.
pub fn Store.answers(self) -> List<Text> {
  served_routes()
    .filter(((method, pattern)) => method == "GET" and pattern != "/items/:item_id/counts")
    .flat_map(((_, pattern)) => fill_in_path(pattern, ["1", "5"]))
    .map(path => @clerk.get(path).body)
}

// ## Going around the server

// Sends a statement straight to the scene's database, as another program might.
pub fn refusal_of(statement: sql.Statement) -> Text {
  with db.Pool = db.new_pool(), db.Db = test_db.of_scene() {
    db.transaction(tx => tx.execute(statement)) catch e { return e.operator_message() }
  }

  "accepted"
}
