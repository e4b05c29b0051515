// What all routes do with a name, a body or some text that they don't take.
import keys
import server/scenarios { anonymous, fill_in_path, served_routes }
import server/test_db
import /src/main { server_keys }
import ./calls { admin }
import ./replies { columns }
import ./setups { with_loss, with_mistake, with_ten_boxes }

with scenarios
with Keys, keys.KeyChecks = server_keys()

test "a preview that's asked for in the address is refused, and so is a filter that isn't one" {
  with_ten_boxes(store => {
    _ = store.receive("2026-02-20", 12, "piece", 60)
    _ = store.count("2026-03-31", 2200)
    for (path, body) in [
      ("/items/1/cancellations", `{"movement_id":2,"reason":"Entered twice"}`),
      ("/counts/3/corrections", `{"movement_id":2,"unit":"box","pieces":1200}`),
      ("/items/1/resizes", `{"unit":"box","pieces":200,"valid_from":"2026-01-01"}`),
      ("/counts/3/write-offs", `{"gap":1188,"reason":"Stocktake","value":59.40,"anyway":true}`),
    ] {
      expect store.supervisor.post("{path}?preview=true", body).status() == 400
    }

    expect store.entries().size == 2 and store.stock() == `{"pieces":1012,"value":110.00}`
    for path in ["/items/1/stock?date=2026-01-01", "/items?cod=M6"] {
      expect store.clerk.get(path).status() == 400
    }

    first = store.clerk.get("/items/1/movements?limit=1")
    rest = store.clerk.get("/items/1/movements?after={first.text_at("next")}")
    expect columns(first, ["id"]) == ["1"] and columns(rest, ["id"]) == ["2"]
    expect columns(store.clerk.get("/items?code=M6"), ["id"]) == ["1"]
  })
}

test "a stray name's 400 comes after a stranger's 401 and a low role's 403" {
  with_ten_boxes(store => {
    (path, body) = ("/items/1/cancellations?preview=true", `{"movement_id":1,"reason":"Lost"}`)
    expect anonymous().post(path, body).status() == 401
    expect store.clerk.post(path, body).status() == 403
    refused = store.supervisor.post(path, body)
    expect refused.status() == 400
    expect refused.text_at("code") == "unknown_name" and refused.text_at("field") == "preview"
  })
}

test "an undo, a void, a size's removal and a new token have no preview, and refuse to give one" {
  with_ten_boxes(store => {
    (sue, asked) = (store.supervisor, `{"preview": true}`)
    _ = store.count("2026-03-31", 900)
    expect store.write_off(2, -100).status() == 201
    expect sue.post("/write-offs/1/undo", asked).status() == 400
    expect store.stock() == `{"pieces":900,"value":45.00}`
    expect sue.post("/write-offs/1/undo", `{}`).status() == 200

    expect sue.post("/counts/2/void", asked).status() == 400
    expect not store.clerk.get("/items/1/counts").contains("voided_by")
    expect store.void(2).status() == 204

    unused = store.add_pack("bag", 10, "2026-01-01").int_at("id")
    expect sue.call("DELETE", "/items/1/pack-sizes/{unused}", asked).status() == 400
    expect admin().post("/accounts/2/token", asked).status() == 400
    expect store.issue("2026-04-01", 1, "bag").int_at("change") == -10
    expect admin().post("/accounts/2/token", " \{ }\n").status() == 201
  })
}

// One request for each route that writes. After `with_mistake`, each is accepted in its turn.
const each_write: List<(Text, Text, Text)> = [
  ("POST", "/accounts", `{"name":"bo","role":"clerk"}`),
  ("POST", "/accounts/4/token", ""),
  ("POST", "/items", `{"code":"M8","name":"M8 screw"}`),
  ("POST", "/items/1/pack-sizes", `{"unit":"bag","pieces":10,"valid_from":"2027-01-01"}`),
  ("POST", "/items/1/resizes", `{"unit":"bag","pieces":20,"valid_from":"2027-01-01"}`),
  ("DELETE", "/items/1/pack-sizes/2", ""),
  (
    "POST",
    "/items/1/movements",
    `{"kind":"issue","date":"2027-02-04","quantity":1,"unit":"piece"}`,
  ),
  ("POST", "/items/1/counts", `{"date":"2027-02-27","pieces":1190}`),
  ("POST", "/counts/5/corrections", `{"movement_id":3,"unit":"box","pieces":1200}`),
  ("POST", "/counts/5/write-offs", `{"gap":1,"reason":"Found","value":1}`),
  ("POST", "/write-offs/1/undo", ""),
  ("POST", "/items/1/cancellations", `{"movement_id":6,"reason":"Never issued"}`),
  ("POST", "/counts/5/void", ""),
]

const stray_queries: List<Text> = [
  "preview=true", "preview", "preview=", "%70review=true", "Limit=1", "=1",
  "limit=1&date=2027-01-01",
]

fn every_table() -> List<List<Text?>> {
  test_db.rows("""
    select query_to_xml(format('table %I', tablename), true, false, '')::text
    from pg_tables where schemaname = current_schema() order by tablename
    """)
}

test "no write saves anything if it's sent a name or a body that it doesn't take" {
  with_mistake(_ => {
    for (method, pattern) in served_routes().filter(((method, _)) => method != "GET") {
      paths = fill_in_path(pattern, ["1", "2", "4", "5"])
      expect each_write.any(write => write.0 == method and paths.has(write.1))
    }

    var served = List<Text>()
    for (method, path, body) in each_write {
      before = every_table()
      queries = stray_queries + ["limit=1", "after=", "code=M6"]
      strays = queries.map(query => ("{path}?{query}", copy body))
        + if body.is_empty() {
          [`{"preview":true}`, `{"":null}`, `{}{}`, "[]", "null", "0", " ", "preview=true"].map(
            other => (copy path, copy other)
          )
        } else {
          [(copy path, `{"dry_run":true,` + body[1..])]
        }

      for (target, sent) in strays {
        if admin().call(method, target, sent).status() != 400 {
          served.push("{method} {target} {sent}")
        }
      }

      expect served == [] and every_table() == before
      expect admin().call(method, path, body).status() < 300 and every_table() != before
    }
  })
}

test "a list takes `after` and `limit`, the items also `code`, and no read takes another name" {
  with_mistake(_ => {
    for (method, pattern) in served_routes() {
      if method != "GET" or pattern == "/healthz" { continue }
      path = fill_in_path(pattern, [if pattern.starts_with("/counts") { "5" } else { "1" }])[0]
      plain = admin().get(path)
      is_list = plain.body.starts_with(`{"items":`)
      taken = [("", true), ("after=&%6cimit=100&", is_list), ("code=M6", path == "/items")]
      for (query, is_taken) in taken + stray_queries.map(query => (query[..], false)) {
        reply = admin().get("{path}?{query}")
        expect (path, query, reply.status()) == (path, query, if is_taken { 200 } else { 400 })
        if is_taken { expect reply.body == plain.body }
      }
    }

    expect anonymous().get("/healthz?probe=1").status() == 200
    expect anonymous().get("/items?probe=1").status() == 401
  })
}

// Text that's drawn at large seldom has the characters that a database or JSON treats specially.
table Letter | text: Str {
  plain      | "a"
  nul        | "\0"
  newline    | "\n"
  quote      | "'"
  backslash  | "\\"
  astral     | "\u{10FFFF}"
}

test "whatever text it's sent, a preview is accepted just if saving would be" (
  letters: [Letter; 3],
) {
  set_time_limit(5m)
  text = letters.map(letter => letter.text).join("")
  with_loss(store => {
    stray = store.issue("2026-04-01", 1, "piece").int_at("id")
    for (shown, saved) in [
      (store.resize(text, 50, "2026-06-01", preview: true), store.resize(text, 50, "2026-06-01")),
      (store.cancel(stray, reason: text, preview: true), store.cancel(stray, reason: text)),
      (store.write_off(3, -60, reason: text, preview: true), store.write_off(3, -60, reason: text)),
    ] {
      expect (shown.status(), saved.status()) is (200, 201) or shown.body == saved.body
    }
  })
}
