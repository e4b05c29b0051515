// The routes by which a supervisor approves a correction, and anyone reads those that were made.
import error
import json { Json }
import sql { Row }
import server/db { Page, Tx }
import server/http { Created }
import server/row
import server/verbs { Verbs }
import ./access { LockedItem, Reader, Supervisor }
import ./counts
import ./inputs { Paging }
import ./items
import ./ledger { Money }
import ./movements
import ./proposal { Proposal, Refusal }
import ./refusals
import ./stock
import ./units { Amount, Unconvertible, UnitName }

pub fn add_routes(edit router: http.Router<access.Login>) {
  router.with(
    stock.replay_limits,
    group => group.change("POST /counts/:count_id/corrections", approve),
  )
  router.query("GET /items/:item_id/corrections", list_corrections)
}

// `pieces` is what the supervisor was shown, in case a pack size has been changed since.
data Approval is Json { movement_id: Int, unit: UnitName, pieces: Amount }

data Correction is Json, Row {
  id: Int,
  count_id: Int,
  movement_id: Int,
  reversal_id: Int,
  replacement_id: Int,
  gap_before: Int,
  gap_after: Int,
  value_before: Money,
  value_after: Money,
  value_change: Money,
  approved_by: Int,
  approved_at: Moment,
}

// Proposals aren't stored, since any new entry can spoil one. It's worked out again under the lock.
fn approve(
  supervisor: Supervisor,
  edit tx: Tx,
  count_id: Int,
  approval: Approval,
) -> Created<Correction> {
  // The books are read under the lock of the count's item.
  claim before stock.load_for_count(_, loaded) {
    loaded == count_id and any counts.item_of(_, asked) returned item_id {
      asked == count_id and access.lock_item(_, _, item_id) returned _
    }
  }

  // What's booked is what was asked for, and the rule accepted it for those books.
  claim before record(_, _, _, booked) {
    booked.movement.id == approval.movement_id
      and booked.unit == approval.unit
      and booked.conversion.pieces == approval.pieces
      and any stock.load_for_count(_, _) returned loaded { booked.is_true_of(loaded.0, loaded.1) }
  }

  item = access.lock_item(edit tx, supervisor, counts.item_of(edit tx, count_id))
  (books, count) = stock.load_for_count(edit tx, count_id)
  at = books.movements.find_where(movement => movement.id == approval.movement_id)
    else fail error.conflict(
      "That entry is reversed, or isn't a movement of this item.",
      code: "not_correctable",
    )
  if books.movements[at].is_write_off() {
    fail error.conflict("A write-off can be undone, but not corrected.", code: "not_correctable")
  }

  checked = proposal.propose(books, count, at, approval.unit) catch e {
    match e {
      Unconvertible(reason) => fail refusals.unconvertible(reason)
      Refusal(reason) => fail refused(reason)
    }
  }

  if checked.conversion.pieces != approval.pieces {
    fail error.conflict("That unit gives another number of pieces.", code: "pieces_differ")
  }

  Created(record(edit tx, supervisor, item, checked))
}

fn refused(reason: Refusal) -> error.Error {
  match reason {
    :books_closed => refusals.books_closed()
    :gap_not_shrunk =>
      error.conflict("That wouldn't shrink the count's gap.", code: "gap_not_shrunk")
    :contradicts_counts =>
      error.conflict("The item's other counts contradict that.", code: "contradicts_counts")
    :negative_balance =>
      error.conflict("That would make a later balance negative.", code: "negative_balance")
  }
}

fn record(edit tx: Tx, supervisor: Supervisor, item: LockedItem, checked: Proposal) -> Correction {
  (reversal_id, replacement_id) = movements.book_correction(edit tx, supervisor, item, checked)
  row.required(tx.execute_one<Correction>("""
    insert into {access.corrections_for(supervisor, item)} (
      item_id, count_id, movement_id, reversal_id, replacement_id,
      gap_before, gap_after, value_before, value_after, approved_by)
    values (
      {item.id}, {checked.count_id}, {checked.movement.id}, {reversal_id}, {replacement_id},
      {checked.gap_before}, {checked.gap_after},
      {checked.before.stock.value}, {checked.after.stock.value},
      {supervisor.id})
    returning *
    """))
}

fn list_corrections(_: Reader, edit tx: Tx, item_id: Int, paging: Paging) -> Page<Correction> {
  items.must_exist(edit tx, item_id)
  tx.page<Correction>(access.corrections(item_id), "id", paging.page())
}
