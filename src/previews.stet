// How a write that can be previewed is answered: with 200 for a preview, and 201 if it was saved.
import json { Json }
import server/db { Tx }
import server/http { Created }

pub type Answer<View> = previewed(View) | saved(View)

pub Answer<View: Json + http.Reply> is http.Reply {
  fn respond(take self) -> http.Response {
    match take self {
      :previewed(view) => http.Reply.respond(view)
      :saved(view) => Created(view).respond()
    }
  }
}

// Ends a preview. Without the rollback, it would use up its idempotency key.
pub fn roll_back_and_show<View>(edit tx: Tx, take view: View) -> Answer<View> {
  tx.rollback()
  :previewed(view)
}
