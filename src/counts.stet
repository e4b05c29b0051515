// The routes for counts of the shelf. A count is evidence, and never changes the books.
import error
import json { Json }
import sql { Row }
import time { Date }
import server/db { Page, Tx }
import server/http { Created }
import server/row
import server/verbs { Verbs }
import ./access { Clerk, Reader, Supervisor }
import ./inputs { Paging }
import ./items
import ./ledger { Counted }
import ./refusals
import ./requests { NoFields }

pub fn add_routes(edit router: http.Router<access.Login>) {
  router.change("POST /items/:item_id/counts", add_count)
  router.query("GET /items/:item_id/counts", list_counts)
  router.change("POST /counts/:id/void", void_count)
  router.read("GET /discrepancies", list_discrepancies)
}

data StoredCount is Row {
  id: Int,
  item_id: Int,
  date: Date,
  pieces: Int,
  counted_by: Int,
  voided_by: Int?,
}

data CountView is Json, Row {
  id: Int,
  item_id: Int,
  date: Date,
  pieces: Int,
  book_pieces: Int,
  gap: Int,
  counted_by: Int,
  voided_by: Int?,
}

fn counts_of(item_id: Int) -> sql.Rows<StoredCount> {
  "select * from {access.counts()} where item_id = {item_id}"
}

// A gap isn't stored, since a movement that's entered late changes it. The top of movements.stet
// says how counts and entries are ordered.
//
// This adds up the books for each count, so pass it at most one of each item. The `order by` steers
// Postgres to the index. Without it, if a few items have most movements, it scans all for each.
fn with_gaps(counts: sql.Rows<StoredCount>) -> sql.Rows<CountView> {
  """
    select stock_count.*, book_pieces, pieces - book_pieces as gap
    from {counts} stock_count, lateral (
      select coalesce(sum(change), 0)::bigint as book_pieces from (
        select change from {access.movements()}
        where movement.item_id = stock_count.item_id
          and (movement.date, movement.place) <= (stock_count.date, stock_count.id)
        order by movement.date, movement.place) earlier) books
    """
}

// All of an item's counts with their gaps, from one running total of its books. That takes in ties.
fn history_of(item_id: Int) -> sql.Rows<CountView> {
  """
    select *, pieces - book_pieces as gap from (
      select *, (sum(change) over (order by date, id))::bigint as book_pieces from (
        select true as is_count, id, item_id, date, pieces, counted_by, voided_by, 0 as change
        from {counts_of(item_id)} counted
        union all
        select false, place, item_id, date, 0, 0, null, change
        from {access.movements()} where item_id = {item_id}) events
      ) running
    where is_count
    """
}

// Always in pieces, so that a count can't be in the wrong unit too.
data NewCount is Json { date: inputs.Day, pieces: Counted }

fn add_count(clerk: Clerk, edit tx: Tx, item_id: Int, new: NewCount) -> Created<CountView> {
  counts = access.counts_to_write(access.lock_item(edit tx, clerk, item_id))
  inputs.refuse_future(new.date)
  standing =
    tx.one<Int>("select count(*) from {access.standing_counts()} where item_id = {item_id}")
  if row.required(standing) >= ledger.max_counts {
    fail error.conflict("This item has as many counts as it can.", code: "over_quota")
  }

  id = row.required(tx.execute_one<Int>("""
    insert into {counts} (item_id, date, pieces, counted_by)
    values ({item_id}, {new.date}, {new.pieces}, {clerk.id})
    returning id
    """))
  Created(row.required(tx.find<CountView>(with_gaps(counts_of(item_id).where("id = {id}")), id)))
}

fn list_counts(_: Reader, edit tx: Tx, item_id: Int, paging: Paging) -> Page<CountView> {
  items.must_exist(edit tx, item_id)
  tx.page<CountView>(history_of(item_id), "date, id", paging.page())
}

pub fn item_of(edit tx: Tx, count_id: Int) -> Int {
  error.found(tx.one<Int>("select item_id from {access.counts()} where id = {count_id}"))
}

// A miscount stays listed, but is no longer evidence for or against a correction.
fn void_count(supervisor: Supervisor, edit tx: Tx, id: Int, _: NoFields) {
  item = access.lock_item(edit tx, supervisor, item_of(edit tx, id))
  closing = access.standing_write_offs(item.id).where("count_id = {id}")
  if tx.one<Int>("select id from {closing}") is not none { fail refusals.books_closed() }

  tx.execute("""
    update {access.counts_to_write(item)} set voided_by = {supervisor.id}
    where id = {id} and voided_by is null
    """)
}

// Lists each item's latest count, if it disagrees with the books.
fn list_discrepancies(_: Reader, paging: Paging) -> Page<CountView> {
  latest: sql.Rows<StoredCount> = """
    select distinct on (item_id) * from {access.standing_counts()}
    order by item_id, date desc, id desc
    """
  db.page<CountView>(with_gaps(latest).where("gap <> 0"), "item_id, id", paging.page())
}
