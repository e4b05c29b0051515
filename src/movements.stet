// The routes for receipts and issues. Entries are only ever added.
import error
import json { Json }
import sql { Row }
import time { Date }
import server/db { Page, Tx }
import server/http { Created, SignedIn }
import server/row
import server/row_ids { Id }
import server/verbs { Verbs }
import ./access { Movements }
import ./items { Paging }
import ./ledger { Kind, Money, Price }
import ./packs
import ./units { Amount, Unconvertible, UnitName }

pub fn add_routes(edit router: http.Router<Text>) {
  router.change("POST /items/:item_id/movements", book)
  router.query("GET /items/:item_id/movements", list_entries)
}

type Reference = Text where 1 <= it.char_count() <= 200

// The unit has no default, since leaving it to one is the mistake that this service looks for.
data NewMovement is Json {
  kind: Kind,
  date: items.Day,
  quantity: Amount,
  unit: UnitName,
  total_paid: Price? = none,
  reference: Reference? = none,
}

pub data Entry is Json, Row {
  id: Id<Movements>,
  kind: Kind,
  date: Date,
  quantity: Int,
  unit: Text,
  pack_size: Int,
  change: Int,  // What it adds to the balance, in pieces.
  total_paid: Money?,
  reference: Text?,
  booked_by: Int,
  booked_at: Moment,
}

fn book(caller: SignedIn<Text>, edit tx: Tx, item_id: Int, new: NewMovement) -> Created<Entry> {
  entries = access.movements_to_add(access.lock_item(edit tx, item_id))
  items.refuse_future(new.date)
  if (new.kind is :receipt) != (new.total_paid is not none) {
    fail error.bad_request("A receipt has a total_paid, and an issue has none.", code: "bad_price")
  }

  conversion = units.convert(
    packs.load(edit tx, item_id),
    new.quantity,
    new.unit,
    new.date,
  ) catch Unconvertible(reason) {
    fail unconvertible(reason)
  }

  if row.required(tx.one<Int>("select count(*) from {entries}")) >= ledger.max_movements {
    fail error.conflict("This item has as many movements as it can.", code: "over_quota")
  }

  Created(row.required(tx.execute_one<Entry>("""
    insert into {entries}
      (item_id, kind, date, quantity, unit, pack_size, change, total_paid, reference, booked_by)
    values (
      {item_id}, {new.kind}, {new.date}, {new.quantity}, {new.unit}, {conversion.pack_size},
      {new.kind.signed(conversion.pieces)}, {new.total_paid}, {new.reference},
      {access.account_id(caller.id)})
    returning *
    """)))
}

pub fn unconvertible(reason: Unconvertible) -> error.Error {
  match reason {
    :no_pack_size => error.conflict("That unit had no size on that date.", code: "no_pack_size")
    :too_many_pieces => error.bad_request("That's over a billion pieces.", code: "too_many_pieces")
  }
}

fn list_entries(_: SignedIn<Text>, edit tx: Tx, item_id: Int, paging: Paging) -> Page<Entry> {
  items.must_exist(edit tx, item_id)
  tx.page<Entry>(access.movements().where("item_id = {item_id}"), "date, id", paging.page())
}
