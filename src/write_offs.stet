// The routes by which a supervisor writes off a count's gap or undoes that, and anyone reads those
// records.
import error
import format { Flat }
import json { Json }
import sql { Row }
import time { Date }
import server/db { Page, Tx }
import server/http
import server/row
import server/row_ids
import server/verbs { Verbs }
import ./access { LockedItem, Reader, Supervisor }
import ./counts
import ./effects { Effect, StoredEffect }
import ./inputs { Paging, Reason }
import ./items
import ./ledger { Money, Price }
import ./mistake { Mistake }
import ./movements
import ./previews { Answer }
import ./refusals
import ./requests { NoFields }
import ./stock
import ./write_off { Gap, Refusal, Request, WriteOff }

pub fn add_routes(edit router: http.Router<access.Login>) {
  router.with(stock.replay_limits, group => {
    group.change("POST /counts/:count_id/write-offs", approve)
    group.change("POST /write-offs/:id/undo", undo)
  })

  router.query("GET /items/:item_id/write-offs", list_for_item)
  router.read("GET /write-offs", list_all)
}

// `gap` is what the supervisor was shown, in case the books have changed since.
data NewWriteOff is Json {
  gap: Gap,
  reason: Reason,
  value: Price? = none,
  anyway: Bool = false,
  preview: Bool = false,
}

// A preview has no id, approver or time.
data WriteOffView is Json {
  id: Int? = none,
  item_id: Int,
  count_id: Int,
  date: Date,
  gap: Int,
  reason: Text,
  value: Money?,
  anyway: Bool,
  effect: Flat<Effect>,
  approved_by: Int? = none,
  approved_at: Moment? = none,
  undone_by: Int? = none,
  undone_at: Moment? = none,
  undo_value_change: Money? = none,
}

// A write-off is never deleted, so a repeat may always show it.
WriteOffView is row_ids.Searchable { skip reason }

fn approve(
  supervisor: Supervisor,
  edit tx: Tx,
  count_id: Int,
  new: NewWriteOff,
) -> Answer<WriteOffView> {
  // The books are read under the lock of the count's item.
  claim before stock.load_for_count(_, loaded) {
    loaded == count_id and any counts.item_of(_, asked) returned item_id {
      asked == count_id and access.lock_item(_, _, item_id) returned _
    }
  }

  // What's saved is what was asked for, and a preview saves none of it.
  claim before record(_, _, _, saved, _) {
    saved.request.gap == new.gap
      and saved.request.value == new.value
      and saved.request.anyway == new.anyway
      and not new.preview
  }

  item = access.lock_item(edit tx, supervisor, counts.item_of(edit tx, count_id))
  if (new.gap > 0) != (new.value is not none) {
    fail error.bad_request("A surplus has a value, and a shortfall has none.", code: "bad_price")
  }

  (books, count) = stock.load_for_count(edit tx, count_id)
  request = Request { gap: new.gap, value: new.value, anyway: new.anyway }
  checked = write_off.judge(books, count, request) catch Refusal(reason) { fail refused(reason) }
  if new.preview {
    return previews.roll_back_and_show(edit tx, preview_of(item, checked, new.reason))
  }

  :saved(record(edit tx, supervisor, item, checked, new.reason).view())
}

fn preview_of(item: LockedItem, checked: WriteOff, reason: Str) -> WriteOffView {
  WriteOffView {
    item_id: item.id,
    count_id: checked.count.id,
    date: checked.count.date,
    gap: checked.request.gap,
    reason,
    value: checked.request.value,
    anyway: checked.request.anyway,
    effect: Flat(Effect(checked.before, checked.after)),
  }
}

fn refused(reason: Refusal) -> error.Error {
  match reason {
    :books_closed => refusals.books_closed()
    :gap_changed => error.conflict("That isn't the count's gap.", code: "gap_changed")
    :explained(found) => error.conflict(warning_of(found), code: "explained")
  }
}

// A unit's name is safe to log, since it has only letters, digits and hyphens.
fn warning_of(found: Mistake) -> error.Sentence {
  id = found.movement_id
  match found.fault {
    :wrong_unit(meant) =>
      error.any_text("Reading entry {id} in the unit {meant} would close that gap exactly.")
    :duplicate => "Cancelling entry {id} as a duplicate would close that gap exactly."
  }
}

data StoredWriteOff is Row {
  id: Int,
  item_id: Int,
  count_id: Int,
  date: Date,
  gap: Int,
  reason: Text,
  value: Money?,
  anyway: Bool,
  effect: StoredEffect,
  approved_by: Int,
  approved_at: Moment,
  undone_by: Int?,
  undone_at: Moment?,
  undo_value_change: Money?,
}

fn StoredWriteOff.view(self) -> WriteOffView {
  WriteOffView {
    id: @id,
    item_id: @item_id,
    count_id: @count_id,
    date: @date,
    gap: @gap,
    reason: @reason,
    value: @value,
    anyway: @anyway,
    effect: Flat(@effect.view()),
    approved_by: @approved_by,
    approved_at: @approved_at,
    undone_by: @undone_by,
    undone_at: @undone_at,
    undo_value_change: @undo_value_change,
  }
}

fn record(
  edit tx: Tx,
  supervisor: Supervisor,
  item: LockedItem,
  checked: WriteOff,
  reason: Str,
) -> StoredWriteOff {
  (count, request, before, after) = (checked.count, checked.request, checked.before, checked.after)
  stored = row.required(tx.execute_one<StoredWriteOff>("""
    insert into {access.write_offs_for(supervisor, item)} (
      item_id, count_id, date, gap, reason, value, anyway, approved_by,
      total_gap_before, disagreeing_before, stock_before, value_before,
      total_gap_after, disagreeing_after, stock_after, value_after)
    values (
      {item.id}, {count.id}, {count.date}, {request.gap}, {reason}, {request.value},
      {request.anyway}, {supervisor.id},
      {before.total_gap}, {before.disagreeing_counts}, {before.stock.pieces}, {before.stock.value},
      {after.total_gap}, {after.disagreeing_counts}, {after.stock.pieces}, {after.stock.value})
    returning *
    """))
  movements.book_write_off(edit tx, supervisor, item, checked, stored.id)
  stored
}

fn undo(supervisor: Supervisor, edit tx: Tx, id: Int, _: NoFields) -> WriteOffView {
  // The books are read under the item's lock.
  claim before stock.load_movements(_, loaded) {
    any access.lock_item(_, _, _) returned locked { locked.id == loaded }
  }

  found = error.found(tx.find<StoredWriteOff>(access.write_offs(), id))
  item = access.lock_item(edit tx, supervisor, found.item_id)

  // It may have been undone while this waited for the lock.
  if tx.find<StoredWriteOff>(access.standing_write_offs(item.id), id) is none {
    fail error.conflict("That write-off has been undone.", code: "already_undone")
  }

  standing = stock.load_movements(edit tx, item.id)
  at = standing.find_where(movement => movement.written_off_at == found.count_id)
    else panic("a write-off that stands has its entry")
  checked = write_off.undo(standing, at) else fail refusals.books_closed()
  movements.reverse_write_off(edit tx, supervisor, item, checked)
  undone = tx.execute_one<StoredWriteOff>("""
    update {access.write_offs_for(supervisor, item)}
    set undone_by = {supervisor.id}, undone_at = now(), undo_value_change = {checked.value_change}
    where id = {id} returning *
    """)
  row.required(undone).view()
}

fn list_for_item(_: Reader, edit tx: Tx, item_id: Int, paging: Paging) -> Page<WriteOffView> {
  items.must_exist(edit tx, item_id)
  rows = access.write_offs().where("item_id = {item_id}")
  views_of(tx.page<StoredWriteOff>(rows, "id", paging.page()))
}

fn list_all(_: Reader, paging: Paging) -> Page<WriteOffView> {
  views_of(db.page<StoredWriteOff>(access.write_offs(), "id", paging.page()))
}

fn views_of(page: Page<StoredWriteOff>) -> Page<WriteOffView> {
  Page { items: page.items.map(stored => stored.view()), next: page.next }
}
