// A service that finds stock movements that were booked in the wrong unit. Any number of copies can
// share the database.
//
// What must never happen, and what stops it:
// - A correction doesn't shrink the gap, or makes a balance negative. Only `proposal.propose` can
//   make the Proposal that's shown or booked, and its claims rule those out.
// - A resize widens the total gap, or makes a balance negative. Only `resize.judge` can make the
//   Resize that's shown or booked, and its claims rule those out.
// - An entry stands at the wrong size. `units.convert` and `resize.judge` have claims, and the
//   database checks again whenever an entry or a pack size is written.
// - A resize is saved in part. It's one transaction, and the database checks that it's whole.
// - A write-off's count stops agreeing. `write_off.judge` is proved to close its gap, and
//   `propose`, `resize.judge` and `cancellation.judge` to leave closed entries alone. The database
//   checks that the count agrees, and then refuses any earlier entry, and to make that count void.
// - A gap that one mistake explains is written off with no warning. `write_off.judge` is proved to
//   refuse that without `anyway`.
// - A write-off, an undo or a cancellation is saved in part, or its record is changed. The database
//   refuses that.
// - A cancelled entry still affects the books, or is restored. stock.stet loads no reversed entry,
//   and the database checks that its reversal is exact, and refuses it a replacement.
// - A movement takes a place that no cancellation left, or that's been taken. The database refuses
//   that.
// - An entry is changed, lost or reversed twice. The rules in database.stet refuse that.
// - A count is changed or lost. Those rules only let a supervisor make it void, once.
// - A correction changes the money, or has no approval. Those rules refuse that too.
// - A clerk approves a correction, a resize, a write-off, an undo or a cancellation. Booking one
//   takes a Supervisor, and the database checks the role.
// - A token that has been replaced saves something. Every write takes an `access.Writer`, which
//   checks the token again in the transaction, and holds it until the commit.
// - A request is carried out with part of it ignored, such as a preview that it can't have. Every
//   request passes `requests.KnownNamesOnly`, and every write reads its body, if only as
//   `NoFields`.
// - An approval, a resize, a write-off, an undo or a cancellation reports another effect than it
//   had. Each one's rule is proved to give the exact values, and its route to lock the item before
//   it reads.

import cores
import keys
import settings
import system
import server/config
import server/db { Db, Tx }
import server/http
import ./access
import ./accounts
import ./cancellations
import ./corrections
import ./counts
import ./database
import ./items
import ./movements
import ./packs
import ./proposals
import ./requests
import ./resizes
import ./stock
import ./write_offs

// No route, today's or a later one, books a correction without judging it on books that it read in
// the same transaction.
claim before movements.book_correction(_, _, _, booked) inside db.change {
  any stock.load_for_count(_, _) returned loaded { booked.is_true_of(loaded.0, loaded.1) }
}

// The same goes for a resize, whose books are those of the item that it rebooks.
claim before movements.book_resize(_, _, item, booked, _) inside db.change {
  any stock.load(_, item_id) returned books { item_id == item.id and booked.is_true_of(books) }
}

// It goes for a write-off and an undo too.
claim before movements.book_write_off(_, _, _, booked, _) inside db.change {
  any stock.load_for_count(_, _) returned loaded { booked.is_true_of(loaded.0, loaded.1) }
}

claim before movements.reverse_write_off(_, _, item, undone) inside db.change {
  any stock.load_movements(_, item_id) returned standing {
    item_id == item.id and undone.is_true_of(standing)
  }
}

// And for a cancellation.
claim before movements.cancel(_, _, item, cancelled) inside db.change {
  any stock.load(_, item_id) returned books { item_id == item.id and cancelled.is_true_of(books) }
}

fn add_routes(edit router: http.Router<access.Login>) {
  accounts.add_routes(edit router)
  items.add_routes(edit router)
  packs.add_routes(edit router)
  movements.add_routes(edit router)
  stock.add_routes(edit router)
  counts.add_routes(edit router)
  proposals.add_routes(edit router)
  corrections.add_routes(edit router)
  resizes.add_routes(edit router)
  write_offs.add_routes(edit router)
  cancellations.add_routes(edit router)
  router.health("/healthz", () => true)
}

// HOSTS lists the names that the server answers to, and DATABASE_URL names the database.
fn main() {
  system.private_file_modes()  // so that this machine's other users can't read what it saves
  host = settings.host("HOST") else "127.0.0.1"
  port = settings.port("PORT") else 8080
  admin_token = Keys.get("ADMIN_TOKEN") else fail config.invalid("ADMIN_TOKEN", "it isn't set")
  if not keys.has_min_size(admin_token, 16) {
    fail config.invalid("ADMIN_TOKEN", "it's under 16 bytes, so it could be guessed")
  }

  http_config = http.Config { max_body: 65_536 }

  // Check the settings first, since a migration can't be undone.
  http_config.validate(host)

  // Read committed is enough, since every write to an item's books first takes `access.lock_item`.
  var opened = db.open_from_settings(db.all_read_committed())
  opened.migrate<database.Migrations>()

  // Up to four cores serve requests. They share what's created above, and the database's
  // connections. Each has its own copy of anything that's created inside this call.
  cores.each(config.core_count(port), _ => {
    with Db = opened {
      http.serve(
        host,
        port,
        http_config,
        request => access.sign_in(request, admin_token),
        http.json_errors,
        add_routes,
        order: requests.KnownNamesOnly {},
      )
    }
  })
}
