// The routes for the things that the store keeps.
import error
import json { Json }
import sql { Row }
import server/db { Page, Tx }
import server/http { Created }
import server/row_ids { Id }
import server/verbs { Verbs }
import ./access { Items, Reader, Supervisor }
import ./inputs { Paging }

pub fn add_routes(edit router: http.Router<access.Login>) {
  router.change("POST /items", add_item)
  router.read("GET /items", list_items)
}

type Code = Text where 1 <= it.char_count() <= 100
type Name = Text where 1 <= it.char_count() <= 500

data NewItem is Json { code: Code, name: Name }
data Item is Json, Row { id: Id<Items>, code: Text, name: Text }

fn add_item(supervisor: Supervisor, edit tx: Tx, new: NewItem) -> Created<Item> {
  added = tx.execute_one<Item>("""
    insert into {access.items_for(supervisor)} (code, name) values ({new.code}, {new.name})
    on conflict (code) do nothing returning *
    """)
  Created(added else fail error.conflict("Another item has that code.", code: "code_taken"))
}

data Filter is http.Query { code: Code? = none }

fn list_items(_: Reader, filter: Filter, paging: Paging) -> Page<Item> {
  var rows = access.items()
  if filter.code is some(code) { rows = rows.where("code = {code}") }
  db.page<Item>(rows, "id", paging.page())
}

pub fn must_exist(edit tx: Tx, id: Int) { _ = error.found(tx.find<Item>(access.items(), id)) }
