// The routes by which a supervisor cancels an entry that should never have been booked, and anyone
// reads those records.
import error
import format { Flat }
import json { Json }
import sql { Row }
import server/db { Page, Tx }
import server/http
import server/row
import server/row_ids
import server/verbs { Verbs }
import ./access { LockedItem, Reader, Supervisor }
import ./cancellation { Cancellation, Refusal }
import ./effects { Effect, StoredEffect }
import ./inputs { Paging, Reason }
import ./items
import ./movements
import ./previews { Answer }
import ./refusals
import ./stock

pub fn add_routes(edit router: http.Router<access.Login>) {
  router.with(
    stock.replay_limits,
    group => group.change("POST /items/:item_id/cancellations", approve),
  )
  router.query("GET /items/:item_id/cancellations", list_cancellations)
}

data NewCancellation is Json { movement_id: Int, reason: Reason, preview: Bool = false }

// A preview has no id, reversal, approver or time.
data CancellationView is Json {
  id: Int? = none,
  movement_id: Int,
  reversal_id: Int? = none,
  reason: Text,
  effect: Flat<Effect>,
  approved_by: Int? = none,
  approved_at: Moment? = none,
}

// A cancellation is never deleted, so a repeat may always show it.
CancellationView is row_ids.Searchable { skip reason }

fn approve(
  supervisor: Supervisor,
  edit tx: Tx,
  item_id: Int,
  new: NewCancellation,
) -> Answer<CancellationView> {
  // The books are read under the item's lock.
  claim before stock.load(_, loaded) {
    any access.lock_item(_, _, asked) returned locked { asked == item_id and locked.id == loaded }
  }

  // What's saved is what was asked for, and a preview saves none of it.
  claim before record(_, _, _, saved, _) {
    saved.movement.id == new.movement_id and not new.preview
  }

  item = access.lock_item(edit tx, supervisor, item_id)
  books = stock.load(edit tx, item.id)
  checked = cancellation.judge(books, new.movement_id) catch Refusal(reason) {
    fail refused(reason)
  }

  if new.preview {
    return previews.roll_back_and_show(edit tx, preview_of(checked, new.reason))
  }

  :saved(record(edit tx, supervisor, item, checked, new.reason).view())
}

fn preview_of(checked: Cancellation, reason: Str) -> CancellationView {
  CancellationView {
    movement_id: checked.movement.id,
    reason,
    effect: Flat(Effect(checked.before, checked.after)),
  }
}

fn refused(reason: Refusal) -> error.Error {
  match reason {
    :not_standing => error.conflict(
      "That entry is reversed, or isn't a movement of this item.",
      code: "not_cancellable",
    )
    :is_write_off =>
      error.conflict("A write-off can be undone, but not cancelled.", code: "not_cancellable")
    :books_closed => refusals.books_closed()
  }
}

data StoredCancellation is Row {
  id: Int,
  movement_id: Int,
  reversal_id: Int,
  reason: Text,
  effect: StoredEffect,
  approved_by: Int,
  approved_at: Moment,
}

fn StoredCancellation.view(self) -> CancellationView {
  CancellationView {
    id: @id,
    movement_id: @movement_id,
    reversal_id: @reversal_id,
    reason: @reason,
    effect: Flat(@effect.view()),
    approved_by: @approved_by,
    approved_at: @approved_at,
  }
}

fn record(
  edit tx: Tx,
  supervisor: Supervisor,
  item: LockedItem,
  checked: Cancellation,
  reason: Str,
) -> StoredCancellation {
  (before, after) = (checked.before, checked.after)
  reversal_id = movements.cancel(edit tx, supervisor, item, checked)
  row.required(tx.execute_one<StoredCancellation>("""
    insert into {access.cancellations_for(supervisor, item)} (
      item_id, movement_id, reversal_id, reason, approved_by,
      total_gap_before, disagreeing_before, stock_before, value_before,
      total_gap_after, disagreeing_after, stock_after, value_after)
    values (
      {item.id}, {checked.movement.id}, {reversal_id}, {reason}, {supervisor.id},
      {before.total_gap}, {before.disagreeing_counts}, {before.stock.pieces}, {before.stock.value},
      {after.total_gap}, {after.disagreeing_counts}, {after.stock.pieces}, {after.stock.value})
    returning *
    """))
}

fn list_cancellations(
  _: Reader,
  edit tx: Tx,
  item_id: Int,
  paging: Paging,
) -> Page<CancellationView> {
  items.must_exist(edit tx, item_id)
  page = tx.page<StoredCancellation>(access.cancellations(item_id), "id", paging.page())
  Page { items: page.items.map(stored => stored.view()), next: page.next }
}
