// Loads an item's books, and reports what they hold.
import server/db { Tx }
import server/http { SignedIn }
import server/verbs { Verbs }
import ./access
import ./items
import ./ledger { Movement, Stock }

pub fn add_routes(edit router: http.Router<Text>) {
  router.query("GET /items/:item_id/stock", show_stock)
}

fn show_stock(_: SignedIn<Text>, edit tx: Tx, item_id: Int) -> Stock {
  items.must_exist(edit tx, item_id)
  ledger.stock_after(load_movements(edit tx, item_id))
}

fn load_movements(edit tx: Tx, item_id: Int) -> List<Movement> {
  tx.all<Movement>("""
    select id, kind, date, quantity, unit, abs(change) as pieces, total_paid
    from {access.movements()} where item_id = {item_id} order by date, id
    """)
}
