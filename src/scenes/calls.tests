// The people who call the server in a scene, and a helper for each request that they send.
import json
import sql
import server/db
import server/scenarios { Reply, TestClient, as_user, fill_in_path, served_routes }
import server/test_db
import /src/access { Role }
import /src/ledger { Money }
import /src/main { admin_token }
import ./replies { columns, conflict_of }

// ## People

pub fn with_token(name: Str, token: Str) -> TestClient {
  as_user(name).with_header("authorization", "Bearer {token}")
}

pub fn admin() -> TestClient { with_token("admin", admin_token) }

pub fn add_account(name: Str, role: Role) -> TestClient {
  body = json.object().put("name", name).put("role", role).finish()
  id = admin().post("/accounts", body).int_at("id")
  with_token(name, admin().post("/accounts/{id}/token", "").text_at("token"))
}

// Has item 1, a screw that has come in boxes of 100 since the start of 2027. Today is 2027-03-01.
pub data Store { clerk: TestClient, supervisor: TestClient }

// ## Writes

pub fn size_of(unit: Str, pieces: Int, from: Str) -> json.Writer {
  json.object().put("unit", unit).put("pieces", pieces).put("valid_from", from)
}

pub fn add_pack(client: TestClient, unit: Str, pieces: Int, from: Str) -> Reply {
  client.post("/items/1/pack-sizes", size_of(unit, pieces, from).finish())
}

pub fn movement(kind: Str, date: Str, quantity: Int, unit: Str) -> json.Writer {
  json.object().put("kind", kind).put("date", date).put("quantity", quantity).put("unit", unit)
}

pub fn Store.receive(self, date: Str, quantity: Int, unit: Str, total_paid: Int) -> Reply {
  body = movement("receipt", date, quantity, unit).put("total_paid", total_paid)
  @clerk.post("/items/1/movements", body.finish())
}

pub fn Store.issue(self, date: Str, quantity: Int, unit: Str) -> Reply {
  @clerk.post("/items/1/movements", movement("issue", date, quantity, unit).finish())
}

pub fn Store.count(self, date: Str, pieces: Int) -> Reply {
  @clerk.post("/items/1/counts", json.object().put("date", date).put("pieces", pieces).finish())
}

pub fn approve(
  client: TestClient,
  count_id: Int,
  movement_id: Int,
  unit: Str,
  pieces: Int,
) -> Reply {
  body = json.object().put("movement_id", movement_id).put("unit", unit).put("pieces", pieces)
  client.post("/counts/{count_id}/corrections", body.finish())
}

pub fn resize(client: TestClient, unit: Str, pieces: Int, from: Str) -> Reply {
  client.post("/items/1/resizes", size_of(unit, pieces, from).finish())
}

pub fn preview(client: TestClient, unit: Str, pieces: Int, from: Str) -> Reply {
  client.post("/items/1/resizes", size_of(unit, pieces, from).put("preview", true).finish())
}

pub fn request_for(gap: Int, value: Money? = none) -> json.Writer {
  body = json.object().put("gap", gap).put("reason", "Stocktake")
  if value is some(worth) { body.put("value", worth) } else { body }
}

pub fn write_off(client: TestClient, count_id: Int, body: json.Writer) -> Reply {
  client.post("/counts/{count_id}/write-offs", body.finish())
}

pub fn undo(client: TestClient, id: Int) -> Reply { client.post("/write-offs/{id}/undo", "") }

pub fn cancellation_of(movement_id: Int, reason: Str = "Entered twice") -> json.Writer {
  json.object().put("movement_id", movement_id).put("reason", reason)
}

pub fn cancel(client: TestClient, movement_id: Int) -> Reply {
  client.post("/items/1/cancellations", cancellation_of(movement_id).finish())
}

pub fn preview_cancelling(client: TestClient, movement_id: Int) -> Reply {
  client.post("/items/1/cancellations", cancellation_of(movement_id).put("preview", true).finish())
}

pub fn ten_boxes(date: Str, total_paid: Int, in_place_of: Int?) -> Text {
  body = movement("receipt", date, 10, "box").put("total_paid", total_paid)
  (if in_place_of is some(id) { body.put("in_place_of", id) } else { body }).finish()
}

pub fn rebook(client: TestClient, date: Str, total_paid: Int, in_place_of: Int?) -> Reply {
  client.post("/items/1/movements", ten_boxes(date, total_paid, in_place_of))
}

pub fn Store.book_boxes_in_place_of(self, id: Int, date: Str, boxes: Int, total_paid: Int) {
  expect cancel(@supervisor, id).status() == 201
  body =
    movement("receipt", date, boxes, "box").put("total_paid", total_paid).put("in_place_of", id)
  expect @clerk.post("/items/1/movements", body.finish()).status() == 201
}

// Returns the error of a write-off that's refused as explained, as its preview has to be too.
pub fn Store.warning(self, count_id: Int, gap: Int, value: Money? = none) -> Text {
  shown = write_off(@supervisor, count_id, request_for(gap, value).put("preview", true))
  sent = write_off(@supervisor, count_id, request_for(gap, value))
  expect conflict_of(sent) == "explained" and shown.body == sent.body
  sent.text_at("error")
}

// ## Reads

pub fn Store.entries(self) -> List<Text> {
  columns(@clerk.get("/items/1/movements"), ["role", "change"])
}

pub fn Store.gaps(self) -> List<Text> { columns(@clerk.get("/items/1/counts"), ["gap"]) }

pub fn Store.stock(self) -> Text { @clerk.get("/items/1/stock").body }

// Returns a count's proposals without their ids, which differ from one item to another.
pub fn proposals_for(count_id: Int) -> List<Text> {
  found = admin().get("/counts/{count_id}/proposals")
  List.filled_by(found.int_at("proposals.size"), at => {
    found.json_at("proposals.{at}").cut(',').1 else panic("it has more than an id")
  })
}

pub fn books_of(item: Str) -> List<Text> {
  entries = columns(admin().get("{item}/movements"), ["role", "is_reversed", "date", "change"])
  standing = entries.filter(line => not line.contains("reversal") and not line.contains("true"))
  standing.map(line => line.replace("replacement", "original"))
    + columns(admin().get("{item}/pack-sizes"), ["valid_from", "pieces"])
    + columns(admin().get("{item}/counts"), ["gap"])
    + [admin().get("{item}/stock").body]
}

// Returns what each route that reads, but the list of counts, says of item 1 and count 5.
pub fn Store.answers(self) -> List<Text> {
  served_routes()
    .filter(((method, pattern)) => method == "GET" and pattern != "/items/:item_id/counts")
    .flat_map(((_, pattern)) => fill_in_path(pattern, ["1", "5"]))
    .map(path => @clerk.get(path).body)
}

// ## Going around the server

// Sends a statement straight to the scene's database, as another program might.
pub fn refusal_of(statement: sql.Statement) -> Text {
  with db.Pool = db.new_pool(), db.Db = test_db.of_scene() {
    db.transaction(tx => tx.execute(statement)) catch e { return e.operator_message() }
  }

  "accepted"
}
