// Loads an item's books, and reports what they hold.
import error
import sql
import server/db { Tx }
import server/http
import server/verbs { Verbs }
import ./access { Reader }
import ./counts
import ./items
import ./ledger { Count, Ledger, Movement, Stock }
import ./movements { Entry }
import ./packs

pub fn add_routes(edit router: http.Router<access.Login>) {
  router.with(replay_limits, group => group.query("GET /items/:item_id/stock", show_stock))
}

// For a route that loads all of an item's books. The largest come close to the default limit.
pub const replay_limits = http.Options { cpu: 2s }

fn show_stock(_: Reader, edit tx: Tx, item_id: Int) -> Stock {
  items.must_exist(edit tx, item_id)
  ledger.stock_after(load_movements(edit tx, item_id))
}

// A reversal and the entry that it reverses cancel out, so neither is part of the books.
fn standing_entries(item_id: Int) -> sql.Rows<Entry> {
  movements.entries_of(item_id).where("role <> 'reversal' and not is_reversed")
}

pub fn load_movements(edit tx: Tx, item_id: Int) -> List<Movement> {
  tx.all<Movement>("""
    select id, date, quantity, unit, abs(change) as pieces, total_paid,
      case when change > 0 then 'receipt' else 'issue' end as kind,
      case when kind = 'write_off' then place end as written_off_at
    from {standing_entries(item_id)} entry order by date, place
    """)
}

// Puts the counts in order among the movements, to number the movements before each. A write-off
// ties with its count, and a running count takes in ties.
fn load_counts(edit tx: Tx, item_id: Int) -> List<Count> {
  tx.all<Count>("""
    select id, date, pieces, position from (
      select *, count(*) filter (where not is_count) over (order by date, place) as position from (
        select date, id as place, id, pieces, true as is_count from {access.standing_counts()}
        where item_id = {item_id}
        union all
        select date, place, id, 0, false from {standing_entries(item_id)} entry) events
      ) numbered
    where is_count order by date, id
    """)
}

pub fn load(edit tx: Tx, item_id: Int) -> Ledger {
  // allow(slow-guard): It checks the positions that came from SQL, once for each load.
  Ledger {
    packs: packs.load(edit tx, item_id),
    movements: load_movements(edit tx, item_id),
    counts: load_counts(edit tx, item_id),
  }
}

// Returns a count, with the books of its item.
pub fn load_for_count(edit tx: Tx, count_id: Int) -> (Ledger, Count) {
  books = load(edit tx, counts.item_of(edit tx, count_id))
  count = books.counts.first_where(each => each.id == count_id)
    else fail error.conflict("That count is void.", code: "count_is_void")
  (books, count)
}
