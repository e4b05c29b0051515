// The routes for receipts and issues. Entries are only ever added.
import error
import json { Json }
import sql { Row }
import time { Date }
import server/db { Page, Tx }
import server/http { Created }
import server/row
import server/row_ids { Id }
import server/verbs { Verbs }
import ./access { Clerk, LockedItem, Movements, Reader, Supervisor }
import ./cancellation { Cancellation }
import ./inputs { Paging }
import ./items
import ./ledger { Kind, Money, Price }
import ./packs
import ./proposal { Proposal }
import ./refusals
import ./resize { Resize }
import ./units { Amount, Unconvertible, UnitName }
import ./write_off { Undo, WriteOff }

pub fn add_routes(edit router: http.Router<access.Login>) {
  router.change("POST /items/:item_id/movements", book)
  router.query("GET /items/:item_id/movements", list_entries)
}

type Reference = Text where 1 <= it.char_count() <= 200

// The unit has no default, since leaving it to one is the mistake that this service looks for.
data NewMovement is Json {
  kind: Kind,
  date: inputs.Day,
  quantity: Amount,
  unit: UnitName,
  total_paid: Price? = none,
  reference: Reference? = none,
  in_place_of: Int? = none,  // The id of a cancelled entry.
}

type EntryRole = original | reversal | replacement
EntryRole is Json
EntryRole is Row

type EntryKind = receipt | issue | write_off
EntryKind is Json
EntryKind is Row

// A reversal's quantity and price are negative, so that an item's entries add up to what stands.
pub data Entry is Json, Row {
  id: Id<Movements>,
  role: EntryRole,
  corrects: Int?,
  in_place_of: Int?,
  is_reversed: Bool,
  // Orders one date's entries. It's the first id in that place, or a write-off's count's.
  place: Int,
  kind: EntryKind,
  date: Date,
  quantity: Int,
  unit: Text,
  pack_size: Int,
  change: Int,  // What it adds to the balance, in pieces.
  total_paid: Money?,
  reference: Text?,
  booked_by: Int,
  booked_at: Moment,
}

pub fn entries_of(item_id: Int) -> sql.Rows<Entry> {
  """
    select movement.*, reversal.id is not null as is_reversed
    from {access.movements()} left join {access.movements()} reversal
      on reversal.corrects = movement.id and reversal.role = 'reversal'
    where movement.item_id = {item_id}
    """
}

fn book(clerk: Clerk, edit tx: Tx, item_id: Int, new: NewMovement) -> Created<Entry> {
  entries = access.movements_to_add(access.lock_item(edit tx, clerk, item_id))
  inputs.refuse_future(new.date)
  if (new.kind is :receipt) != (new.total_paid is not none) {
    fail error.bad_request("A receipt has a total_paid, and an issue has none.", code: "bad_price")
  }

  conversion = units.convert(
    packs.load(edit tx, item_id),
    new.quantity,
    new.unit,
    new.date,
  ) catch Unconvertible(reason) {
    fail refusals.unconvertible(reason)
  }

  place: Int? = if new.in_place_of is some(id) {
    place_left_by(edit tx, item_id, id, new.date)
  } else {
    none
  }

  // This leaves out reversals, replacements and write-offs, and each part needs only an index.
  booked = row.required(tx.one<Int>("""
    select (select count(*) from {entries} where place = id)
      + (select count(*) from {entries} where in_place_of is not null)
    """))
  if booked >= ledger.max_movements {
    fail error.conflict("This item has as many movements as it can.", code: "over_quota")
  }

  // Unless it takes another's place, a new movement comes after each count of its date.
  closing = access.standing_write_offs(item_id)
    .where("(date, count_id) > ({new.date}, {place else Int.max_value()})")
  if tx.one<Int>("select id from {closing} limit 1") is not none { fail refusals.books_closed() }

  id = row.required(tx.execute_one<Int>("""
    insert into {entries} (
      item_id, kind, date, quantity, unit, pack_size, change, total_paid, reference, booked_by,
      in_place_of, original_id)
    values (
      {item_id}, {new.kind}, {new.date}, {new.quantity}, {new.unit}, {conversion.pack_size},
      {new.kind.signed(conversion.pieces)}, {new.total_paid}, {new.reference},
      {clerk.id}, {new.in_place_of}, {place})
    returning id
    """))
  Created(row.required(tx.find<Entry>(entries_of(item_id), id)))
}

// Returns the place of a cancelled entry of that date, unless another has been booked in it.
fn place_left_by(edit tx: Tx, item_id: Int, cancelled_id: Int, date: Date) -> Int {
  tx.one<Int>("""
    select place from {access.movements()}
    where id = {cancelled_id} and date = {date}
      and exists (select 1 from {access.cancellations(item_id)} where movement_id = {cancelled_id})
      and not exists (
        select 1 from {access.movements()} where item_id = {item_id} and in_place_of = {cancelled_id})
    """)
    else fail error.conflict(
      "That isn't a cancelled entry of this item and date, or its place has been taken.",
      code: "not_replaceable",
    )
}

// Adds the movement's reversal and its replacement, and returns their ids.
pub fn book_correction(
  edit tx: Tx,
  supervisor: Supervisor,
  item: LockedItem,
  checked: Proposal,
) -> (Int, Int) {
  wrong = row.required(tx.find<Entry>(entries_of(item.id), checked.movement.id))
  reversal_id = add_reversal(edit tx, supervisor, item, wrong)
  replacement_id = tx.execute_one<Int>("""
    insert into {access.movements_to_add(item)} (
      role, item_id, corrects, original_id, kind, date, reference, booked_by,
      quantity, unit, pack_size, change, total_paid)
    values (
      'replacement', {item.id}, {wrong.id}, {wrong.place}, {wrong.kind}, {wrong.date},
      {wrong.reference}, {supervisor.id}, {wrong.quantity}, {checked.unit},
      {checked.conversion.pack_size}, {checked.movement.kind.signed(checked.conversion.pieces)},
      {wrong.total_paid})
    returning id
    """)
  (reversal_id, row.required(replacement_id))
}

// Adds the movement's reversal alone, and returns its id.
pub fn cancel(edit tx: Tx, supervisor: Supervisor, item: LockedItem, checked: Cancellation) -> Int {
  wrong = row.required(tx.find<Entry>(entries_of(item.id), checked.movement.id))
  add_reversal(edit tx, supervisor, item, wrong)
}

fn add_reversal(edit tx: Tx, supervisor: Supervisor, item: LockedItem, wrong: Entry) -> Int {
  row.required(tx.execute_one<Int>("""
    insert into {access.movements_to_add(item)} (
      role, item_id, corrects, original_id, kind, date, reference, booked_by,
      quantity, unit, pack_size, change, total_paid)
    values (
      'reversal', {item.id}, {wrong.id}, {wrong.place}, {wrong.kind}, {wrong.date},
      {wrong.reference}, {supervisor.id}, {-wrong.quantity}, {wrong.unit}, {wrong.pack_size},
      {-wrong.change}, {wrong.total_paid.map(paid => -paid)})
    returning id
    """))
}

// Adds a reversal and a replacement for each movement that the resize covers.
pub fn book_resize(
  edit tx: Tx,
  supervisor: Supervisor,
  item: LockedItem,
  checked: Resize,
  resize_id: Int,
) {
  // The order gives each reversal a lower id than its replacement, so that it's listed first.
  tx.execute("""
    insert into {access.movements_to_add(item)} (
      role, item_id, corrects, original_id, kind, date, reference, booked_by, resize_id,
      quantity, unit, pack_size, change, total_paid)
    select new.role, item_id, id, place, kind, date, reference, {supervisor.id}, {resize_id},
      sign * quantity, unit, size, sign * change / pack_size * size, sign * total_paid
    from {access.movements()} wrong, lateral (
      values ('reversal', -1, wrong.pack_size), ('replacement', 1, {checked.size.pieces})
      ) new (role, sign, size)
    where id = any({checked.rebooked_ids}) order by id, sign
    """)
}

// The entry takes its count's id as its place, and comes before the count that it ties with.
pub fn book_write_off(
  edit tx: Tx,
  supervisor: Supervisor,
  item: LockedItem,
  checked: WriteOff,
  write_off_id: Int,
) {
  entry = checked.entry
  tx.execute("""
    insert into {access.movements_to_add(item)} (
      item_id, original_id, kind, date, booked_by, write_off_id,
      quantity, unit, pack_size, change, total_paid)
    values (
      {item.id}, {checked.count.id}, 'write_off', {entry.date}, {supervisor.id}, {write_off_id},
      {entry.quantity}, {entry.unit}, 1, {entry.change()}, {entry.total_paid})
    """)
}

pub fn reverse_write_off(edit tx: Tx, supervisor: Supervisor, item: LockedItem, checked: Undo) {
  tx.execute("""
    insert into {access.movements_to_add(item)} (
      role, item_id, corrects, original_id, kind, date, booked_by, write_off_id,
      quantity, unit, pack_size, change, total_paid)
    select 'reversal', item_id, id, place, kind, date, {supervisor.id}, write_off_id,
      -quantity, unit, pack_size, -change, -total_paid
    from {access.movements()} where id = {checked.entry.id}
    """)
}

fn list_entries(_: Reader, edit tx: Tx, item_id: Int, paging: Paging) -> Page<Entry> {
  items.must_exist(edit tx, item_id)
  tx.page<Entry>(entries_of(item_id), "date, place, id", paging.page())
}
