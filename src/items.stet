// The routes for the things that the store keeps.
import error
import json { Json }
import sql { Row }
import time { Date }
import server/db { Page, Tx }
import server/http { Created }
import server/owned
import server/row_ids { Id }
import server/verbs { Verbs }
import ./access { Items, Reader, Supervisor }

pub fn add_routes(edit router: http.Router<access.Login>) {
  router.change("POST /items", add_item)
  router.read("GET /items", list_items)
}

// Reads a list's `after` and `limit` from the query string.
pub type Paging = owned.Wanted<100>

// A date that Postgres can store. It has no year 0.
pub type Day = Date where it.year >= 1

// Postgres can't store a NUL, which a preview would otherwise let through.
type Storable = Text where not it.contains("\0"), "can't have a NUL"

// Why a supervisor wrote off a gap, or cancelled an entry.
pub type Reason = Storable where 1 <= it.char_count() <= 200

// Tomorrow in UTC is allowed, since it's today somewhere.
pub fn refuse_future(date: Date) {
  if date > time.date(Clock.now() + 24h) {
    fail error.bad_request("That date is in the future.", code: "future_date")
  }
}

pub fn books_closed() -> error.Error {
  error.conflict("A write-off has closed those books.", code: "books_closed")
}

type Code = Text where 1 <= it.char_count() <= 100
type Name = Text where 1 <= it.char_count() <= 500

data NewItem is Json { code: Code, name: Name }
data Item is Json, Row { id: Id<Items>, code: Text, name: Text }

fn add_item(supervisor: Supervisor, edit tx: Tx, new: NewItem) -> Created<Item> {
  added = tx.execute_one<Item>("""
    insert into {access.items_for(supervisor)} (code, name) values ({new.code}, {new.name})
    on conflict (code) do nothing returning *
    """)
  Created(added else fail error.conflict("Another item has that code.", code: "code_taken"))
}

data Filter is http.Query { code: Code? = none }

fn list_items(_: Reader, filter: Filter, paging: Paging) -> Page<Item> {
  var rows = access.items()
  if filter.code is some(code) { rows = rows.where("code = {code}") }
  db.page<Item>(rows, "id", paging.page())
}

pub fn must_exist(edit tx: Tx, id: Int) { _ = error.found(tx.find<Item>(access.items(), id)) }
