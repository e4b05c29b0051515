// The routes for an item's pack sizes over time.
import error
import json { Json }
import sql { Row }
import time { Date }
import server/db { Page, Tx }
import server/http { Created }
import server/row_ids { Id }
import server/verbs { Verbs }
import ./access { PackSizes, Reader, Supervisor }
import ./inputs { Paging }
import ./items
import ./requests { NoFields }
import ./units { Amount, PackSize, UnitName }

pub fn add_routes(edit router: http.Router<access.Login>) {
  router.change("POST /items/:item_id/pack-sizes", add_pack_size)
  router.query("GET /items/:item_id/pack-sizes", list_pack_sizes)
  router.change("DELETE /items/:item_id/pack-sizes/:id", remove_pack_size)
}

data NewPackSize is Json { unit: UnitName, pieces: Amount, valid_from: inputs.Day }
data PackSizeView is Json, Row { id: Id<PackSizes>, unit: Text, pieces: Int, valid_from: Date }

fn add_pack_size(
  supervisor: Supervisor,
  edit tx: Tx,
  item_id: Int,
  new: NewPackSize,
) -> Created<PackSizeView> {
  sizes = access.pack_sizes_for(supervisor, access.lock_item(edit tx, supervisor, item_id))
  size = new_size(new.unit, new.pieces, new.valid_from)
  others = load(edit tx, item_id)
  if others.size >= units.max_sizes { fail over_quota() }

  added = tx.execute_one<PackSizeView>("""
    insert into {sizes} (item_id, unit, pieces, valid_from)
    values ({item_id}, {new.unit}, {new.pieces}, {new.valid_from})
    on conflict (item_id, unit, valid_from) do nothing returning *
    """)
    else fail error.conflict("That unit has a size from that date.", code: "date_taken")
  refuse_if_it_affects_entries(edit tx, item_id, size, others)
  Created(added)
}

pub fn new_size(unit: Str, pieces: Amount, valid_from: Date) -> PackSize {
  if unit == units.piece {
    fail error.bad_request("A piece isn't a pack.", code: "not_a_pack")
  }

  PackSize { unit, pieces, valid_from }
}

pub fn over_quota() -> error.Error {
  error.conflict("This item has as many pack sizes as it can.", code: "over_quota")
}

// Fails if the size in force for any entry depends on whether `size` is there beside the `others`.
// That includes reversed entries, which the database's own rule leaves out.
fn refuse_if_it_affects_entries(edit tx: Tx, item_id: Int, size: PackSize, others: [PackSize]) {
  if units.size_on(others, size.unit, size.valid_from) == size.pieces { return }
  until = units.next_begins(others, size.unit, size.valid_from)
  affected = tx.one<Int>("""
    select id from {access.movements()}
    where item_id = {item_id} and unit = {size.unit}
      and date >= {size.valid_from} and date < coalesce({until}::date, 'infinity')
    limit 1
    """)
  if affected is not none {
    fail error.conflict("That would change the pack size of a movement that's already booked.")
  }
}

fn list_pack_sizes(_: Reader, edit tx: Tx, item_id: Int, paging: Paging) -> Page<PackSizeView> {
  items.must_exist(edit tx, item_id)
  tx.page<PackSizeView>(access.pack_sizes(item_id), "unit, valid_from, id", paging.page())
}

fn remove_pack_size(supervisor: Supervisor, edit tx: Tx, item_id: Int, id: Int, _: NoFields) {
  sizes = access.pack_sizes_for(supervisor, access.lock_item(edit tx, supervisor, item_id))
  size = error.found(tx.execute_one<PackSize>("delete from {sizes} where id = {id} returning *"))
  refuse_if_it_affects_entries(edit tx, item_id, size, load(edit tx, item_id))
}

pub fn load(edit tx: Tx, item_id: Int) -> List<PackSize> {
  tx.all<PackSize>("select * from {access.pack_sizes(item_id)} order by id")
}
