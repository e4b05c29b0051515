// The routes for receipts and issues, and all the code that adds an entry to the books.
//
// This is the `movement` table as the migrations in database.stet have left it. Each row is an
// entry, and has these columns:
// - `id` comes from the same sequence as a count's, so ids say which of the two was entered first.
// - `item_id`, `date`, `reference`, `booked_by` and `booked_at` say what, when and who.
// - `kind` is receipt, issue or write_off. Only a receipt or a surplus has a `total_paid`.
// - `change` is `quantity` times the `pack_size` of its `unit`, negated if it has no `total_paid`.
// - `role` is original, reversal or replacement. The last two name an entry in `corrects`, and a
//   reversal negates that entry's numbers. An entry stands unless it's a reversal or has one.
// - `resize_id` or `write_off_id` names the record that it was booked for. A correction's or a
//   cancellation's record names its entries instead.
// - `in_place_of` names the cancelled entry whose place it took.
// - `place` is its `original_id`, or its own id if that's null.
//
// The books are in order of date and then place, where a count's place is its id. Despite its name,
// `original_id` is just a place that the entry takes from something else:
//
//   This entry                       has this `original_id`
//   a new receipt or issue           null, so that it comes last on its date
//   one with `in_place_of`           the cancelled entry's place
//   a write-off                      its count's id, and it comes just before that count
//   a reversal or a replacement      the place of the entry that it corrects
//
// The database keeps these rules, under these names:
// - An entry is never changed or deleted: `movement_is_final`, `movement_is_kept`.
// - Its columns fit together as above, and a write-off is in pieces: `movement_kind_check`,
//   `movement_role_check`, `movement_quantity_check`, `receipts_are_priced`, `converted_exactly`,
//   `corrects_an_entry`, `reversals_are_negative`, `has_an_original`.
// - While it stands, it has the size that's in force: `standing_entry_has_size_in_force`.
// - It has at most one reversal and one replacement: `corrected_once`.
// - Those, and a write-off, need a record: `entry_rebooked_by_its_approver`,
//   `booked_by_its_resizer`, `write_off_is_recorded`.
// - They match that record, and have the right place: `approval_changes_only_the_unit`,
//   `resize_changes_only_the_size`, `resize_has_no_other_entries`, `write_off_is_whole`,
//   `cancellation_only_reverses_its_entry`.
// - A resized or cancelled entry isn't also corrected: `approval_is_not_of_a_resize`,
//   `cancelled_entry_is_not_corrected`.
// - Only a cancelled entry gives up its place, and only once: `in_place_of_a_cancelled_entry`,
//   `movement_takes_that_very_place`, `place_is_taken_once`.
// - No entry is added before a count whose write-off stands: `closed_books_take_no_entry`.

import error
import json { Json }
import sql { Row }
import time { Date }
import server/db { Page, Tx }
import server/http { Created }
import server/row
import server/row_ids { Id }
import server/verbs { Verbs }
import ./access { Clerk, LockedItem, Movements, Reader, Supervisor }
import ./cancellation { Cancellation }
import ./inputs { Paging }
import ./items
import ./ledger { Kind, Money, Price }
import ./packs
import ./proposal { Proposal }
import ./refusals
import ./resize { Resize }
import ./units { Amount, Conversion, Unconvertible, UnitName }
import ./write_off { Undo, WriteOff }

pub fn add_routes(edit router: http.Router<access.Login>) {
  router.change("POST /items/:item_id/movements", book)
  router.query("GET /items/:item_id/movements", list_entries)
}

type Reference = Text where 1 <= it.char_count() <= 200

// The unit has no default, since leaving it to one is the mistake that this service looks for.
data NewMovement is Json {
  kind: Kind,
  date: inputs.Day,
  quantity: Amount,
  unit: UnitName,
  total_paid: Price? = none,
  reference: Reference? = none,
  in_place_of: Int? = none,  // The id of a cancelled entry.
}

type EntryRole = original | reversal | replacement
EntryRole is Json
EntryRole is Row

type EntryKind = receipt | issue | write_off
EntryKind is Json
EntryKind is Row

// A reversal's quantity and price are negative, so that an item's entries add up to what stands.
pub data Entry is Json, Row {
  id: Id<Movements>,
  role: EntryRole,
  corrects: Int?,
  in_place_of: Int?,
  is_reversed: Bool,
  place: Int,
  kind: EntryKind,
  date: Date,
  quantity: Int,
  unit: Text,
  pack_size: Int,
  change: Int,  // What it adds to the balance, in pieces.
  total_paid: Money?,
  reference: Text?,
  booked_by: Int,
  booked_at: Moment,
}

pub fn entries_of(item_id: Int) -> sql.Rows<Entry> {
  """
    select movement.*, reversal.id is not null as is_reversed
    from {access.movements()} left join {access.movements()} reversal
      on reversal.corrects = movement.id and reversal.role = 'reversal'
    where movement.item_id = {item_id}
    """
}

fn book(clerk: Clerk, edit tx: Tx, item_id: Int, new: NewMovement) -> Created<Entry> {
  entries = access.movements_to_add(access.lock_item(edit tx, clerk, item_id))
  conversion = check_and_convert(edit tx, item_id, new)
  taken_place: Int? = if new.in_place_of is some(id) {
    place_left_by(edit tx, item_id, id, new.date)
  } else {
    none
  }

  refuse_if_over_quota(edit tx, entries.read_only())
  refuse_if_closed(edit tx, item_id, new.date, taken_place)

  id = row.required(tx.execute_one<Int>("""
    insert into {entries} (
      item_id, kind, date, quantity, unit, pack_size, change, total_paid, reference, booked_by,
      in_place_of, original_id)
    values (
      {item_id}, {new.kind}, {new.date}, {new.quantity}, {new.unit}, {conversion.pack_size},
      {new.kind.signed(conversion.pieces)}, {new.total_paid}, {new.reference},
      {clerk.id}, {new.in_place_of}, {taken_place})
    returning id
    """))
  Created(row.required(tx.find<Entry>(entries_of(item_id), id)))
}

// Refuses a date, a price or a unit that can't be right.
fn check_and_convert(edit tx: Tx, item_id: Int, new: NewMovement) -> Conversion {
  inputs.refuse_future(new.date)
  if (new.kind is :receipt) != (new.total_paid is not none) {
    fail error.bad_request("A receipt has a total_paid, and an issue has none.", code: "bad_price")
  }

  sizes = packs.load(edit tx, item_id)
  units.convert(sizes, new.quantity, new.unit, new.date) catch Unconvertible(reason) {
    fail refusals.unconvertible(reason)
  }
}

// Returns the place of a cancelled entry of that date, unless another has been booked in it.
fn place_left_by(edit tx: Tx, item_id: Int, cancelled_id: Int, date: Date) -> Int {
  tx.one<Int>("""
    select place from {access.movements()}
    where id = {cancelled_id} and date = {date}
      and exists (select 1 from {access.cancellations(item_id)} where movement_id = {cancelled_id})
      and not exists (
        select 1 from {access.movements()} where item_id = {item_id} and in_place_of = {cancelled_id})
    """)
    else fail error.conflict(
      "That isn't a cancelled entry of this item and date, or its place has been taken.",
      code: "not_replaceable",
    )
}

// Only the receipts and issues that clerks booked count, whether or not they still stand. Each has
// either a place of its own, so that `place = id`, or an `in_place_of`. A reversal, a replacement
// or a write-off has neither. Asked in this way, each part needs only an index.
fn refuse_if_over_quota(edit tx: Tx, entries: sql.Rows<Movements>) {
  booked = row.required(tx.one<Int>("""
    select (select count(*) from {entries} where place = id)
      + (select count(*) from {entries} where in_place_of is not null)
    """))
  if booked >= ledger.max_movements {
    fail error.conflict("This item has as many movements as it can.", code: "over_quota")
  }
}

// Unless it takes another's place, a new movement comes after each count of its date.
fn refuse_if_closed(edit tx: Tx, item_id: Int, date: Date, taken_place: Int?) {
  closing = access.standing_write_offs(item_id)
    .where("(date, count_id) > ({date}, {taken_place else Int.max_value()})")
  if tx.one<Int>("select id from {closing} limit 1") is not none { fail refusals.books_closed() }
}

// Adds the movement's reversal and its replacement, and returns their ids.
pub fn book_correction(
  edit tx: Tx,
  supervisor: Supervisor,
  item: LockedItem,
  checked: Proposal,
) -> (Int, Int) {
  wrong = row.required(tx.find<Entry>(entries_of(item.id), checked.movement.id))
  reversal_id = add_reversal(edit tx, supervisor, item, wrong)
  replacement_id = tx.execute_one<Int>("""
    insert into {access.movements_to_add(item)} (
      role, item_id, corrects, original_id, kind, date, reference, booked_by,
      quantity, unit, pack_size, change, total_paid)
    values (
      'replacement', {item.id}, {wrong.id}, {wrong.place}, {wrong.kind}, {wrong.date},
      {wrong.reference}, {supervisor.id}, {wrong.quantity}, {checked.unit},
      {checked.conversion.pack_size}, {checked.movement.kind.signed(checked.conversion.pieces)},
      {wrong.total_paid})
    returning id
    """)
  (reversal_id, row.required(replacement_id))
}

// Adds the movement's reversal alone, and returns its id.
pub fn cancel(edit tx: Tx, supervisor: Supervisor, item: LockedItem, checked: Cancellation) -> Int {
  wrong = row.required(tx.find<Entry>(entries_of(item.id), checked.movement.id))
  add_reversal(edit tx, supervisor, item, wrong)
}

fn add_reversal(edit tx: Tx, supervisor: Supervisor, item: LockedItem, wrong: Entry) -> Int {
  row.required(tx.execute_one<Int>("""
    insert into {access.movements_to_add(item)} (
      role, item_id, corrects, original_id, kind, date, reference, booked_by,
      quantity, unit, pack_size, change, total_paid)
    values (
      'reversal', {item.id}, {wrong.id}, {wrong.place}, {wrong.kind}, {wrong.date},
      {wrong.reference}, {supervisor.id}, {-wrong.quantity}, {wrong.unit}, {wrong.pack_size},
      {-wrong.change}, {wrong.total_paid.map(paid => -paid)})
    returning id
    """))
}

// Adds a reversal and a replacement for each movement that the resize covers.
pub fn book_resize(
  edit tx: Tx,
  supervisor: Supervisor,
  item: LockedItem,
  checked: Resize,
  resize_id: Int,
) {
  // The order gives each reversal a lower id than its replacement, so that it's listed first.
  tx.execute("""
    insert into {access.movements_to_add(item)} (
      role, item_id, corrects, original_id, kind, date, reference, booked_by, resize_id,
      quantity, unit, pack_size, change, total_paid)
    select new.role, item_id, id, place, kind, date, reference, {supervisor.id}, {resize_id},
      sign * quantity, unit, size, sign * change / pack_size * size, sign * total_paid
    from {access.movements()} wrong, lateral (
      values ('reversal', -1, wrong.pack_size), ('replacement', 1, {checked.size.pieces})
      ) new (role, sign, size)
    where id = any({checked.rebooked_ids}) order by id, sign
    """)
}

// The entry takes its count's id as its place, and comes before the count that it ties with.
pub fn book_write_off(
  edit tx: Tx,
  supervisor: Supervisor,
  item: LockedItem,
  checked: WriteOff,
  write_off_id: Int,
) {
  entry = checked.entry
  tx.execute("""
    insert into {access.movements_to_add(item)} (
      item_id, original_id, kind, date, booked_by, write_off_id,
      quantity, unit, pack_size, change, total_paid)
    values (
      {item.id}, {checked.count.id}, 'write_off', {entry.date}, {supervisor.id}, {write_off_id},
      {entry.quantity}, {entry.unit}, 1, {entry.change()}, {entry.total_paid})
    """)
}

pub fn reverse_write_off(edit tx: Tx, supervisor: Supervisor, item: LockedItem, checked: Undo) {
  tx.execute("""
    insert into {access.movements_to_add(item)} (
      role, item_id, corrects, original_id, kind, date, booked_by, write_off_id,
      quantity, unit, pack_size, change, total_paid)
    select 'reversal', item_id, id, place, kind, date, {supervisor.id}, write_off_id,
      -quantity, unit, pack_size, -change, -total_paid
    from {access.movements()} where id = {checked.entry.id}
    """)
}

fn list_entries(_: Reader, edit tx: Tx, item_id: Int, paging: Paging) -> Page<Entry> {
  items.must_exist(edit tx, item_id)
  tx.page<Entry>(entries_of(item_id), "date, place, id", paging.page())
}
