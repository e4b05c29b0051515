// The routes by which a supervisor mends a pack size, and anyone reads those that were mended.
import error
import format { Flat }
import json { Json }
import sql { Row }
import time { Date }
import server/db { Page, Tx }
import server/http
import server/row
import server/row_ids
import server/verbs { Verbs }
import ./access { LockedItem, Reader, Supervisor }
import ./effects { Effect, StoredEffect }
import ./inputs { Paging }
import ./items
import ./movements
import ./packs
import ./previews { Answer }
import ./refusals
import ./resize { Refusal, Resize }
import ./stock
import ./units { Amount, PackSize, UnitName }

pub fn add_routes(edit router: http.Router<access.Login>) {
  router.with(stock.replay_limits, group => group.change("POST /items/:item_id/resizes", approve))
  router.query("GET /items/:item_id/resizes", list_resizes)
}

data NewResize is Json {
  unit: UnitName,
  pieces: Amount,
  valid_from: inputs.Day,
  preview: Bool = false,
}

// A preview has no id, approver or time.
data ResizeView is Json {
  id: Int? = none,
  unit: Text,
  pieces: Int,
  valid_from: Date,
  pieces_before: Int,
  rebooked: Int,
  effect: Flat<Effect>,
  approved_by: Int? = none,
  approved_at: Moment? = none,
}

// A resize is never deleted, so a repeat may always show it.
ResizeView is row_ids.Searchable { skip unit }

fn approve(
  supervisor: Supervisor,
  edit tx: Tx,
  item_id: Int,
  new: NewResize,
) -> Answer<ResizeView> {
  // The books are read under the item's lock.
  claim before stock.load(_, loaded) {
    any access.lock_item(_, _, asked) returned locked { asked == item_id and locked.id == loaded }
  }

  // What's saved is what was asked for, and a preview saves none of it.
  claim before record(_, _, _, saved) {
    saved.size == PackSize { unit: new.unit, pieces: new.pieces, valid_from: new.valid_from }
      and not new.preview
  }

  item = access.lock_item(edit tx, supervisor, item_id)
  size = packs.new_size(new.unit, new.pieces, new.valid_from)
  checked = resize.judge(stock.load(edit tx, item.id), size) catch Refusal(reason) {
    fail refused(reason)
  }

  if new.preview {
    return previews.roll_back_and_show(edit tx, preview_of(checked))
  }

  :saved(record(edit tx, supervisor, item, checked).view())
}

fn preview_of(checked: Resize) -> ResizeView {
  ResizeView {
    unit: checked.size.unit,
    pieces: checked.size.pieces,
    valid_from: checked.size.valid_from,
    pieces_before: checked.pieces_before,
    rebooked: checked.rebooked_ids.size,
    effect: Flat(Effect(checked.before, checked.after)),
  }
}

fn refused(reason: Refusal) -> error.Error {
  match reason {
    :no_pack_size => refusals.unconvertible(:no_pack_size)
    :size_unchanged => error.conflict("That unit already had that size.", code: "size_unchanged")
    :over_quota => packs.over_quota()
    :too_many_entries =>
      error.conflict("That would rebook over 5,000 entries.", code: "too_many_entries")
    :too_many_pieces =>
      error.conflict("An entry would be over a billion pieces.", code: "too_many_pieces")
    :books_closed => refusals.books_closed()
    :contradicts_counts =>
      error.conflict("The item's counts contradict that.", code: "contradicts_counts")
    :negative_balance =>
      error.conflict("That would make a balance negative, or lower.", code: "negative_balance")
  }
}

data StoredResize is Row {
  id: Int,
  unit: Text,
  pieces: Int,
  valid_from: Date,
  pieces_before: Int,
  rebooked: Int,
  effect: StoredEffect,
  approved_by: Int,
  approved_at: Moment,
}

fn StoredResize.view(self) -> ResizeView {
  ResizeView {
    id: @id,
    unit: @unit,
    pieces: @pieces,
    valid_from: @valid_from,
    pieces_before: @pieces_before,
    rebooked: @rebooked,
    effect: Flat(@effect.view()),
    approved_by: @approved_by,
    approved_at: @approved_at,
  }
}

fn record(edit tx: Tx, supervisor: Supervisor, item: LockedItem, checked: Resize) -> StoredResize {
  (size, before, after) = (checked.size, checked.before, checked.after)
  stored = row.required(tx.execute_one<StoredResize>("""
    insert into {access.resizes_for(supervisor, item)} (
      item_id, unit, pieces, valid_from, pieces_before, rebooked, approved_by,
      total_gap_before, disagreeing_before, stock_before, value_before,
      total_gap_after, disagreeing_after, stock_after, value_after)
    values (
      {item.id}, {size.unit}, {size.pieces}, {size.valid_from}, {checked.pieces_before},
      {checked.rebooked_ids.size}, {supervisor.id},
      {before.total_gap}, {before.disagreeing_counts}, {before.stock.pieces}, {before.stock.value},
      {after.total_gap}, {after.disagreeing_counts}, {after.stock.pieces}, {after.stock.value})
    returning *
    """))
  tx.execute("""
    insert into {access.pack_sizes_for(supervisor, item)} (item_id, unit, pieces, valid_from)
    values ({item.id}, {size.unit}, {size.pieces}, {size.valid_from})
    on conflict (item_id, unit, valid_from) do update set pieces = excluded.pieces
    """)
  movements.book_resize(edit tx, supervisor, item, checked, stored.id)
  stored
}

fn list_resizes(_: Reader, edit tx: Tx, item_id: Int, paging: Paging) -> Page<ResizeView> {
  items.must_exist(edit tx, item_id)
  page = tx.page<StoredResize>(access.resizes(item_id), "id", paging.page())
  Page { items: page.items.map(stored => stored.view()), next: page.next }
}
