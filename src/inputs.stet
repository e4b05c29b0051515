// The values that several routes read from a request, and the checks on them.
import error
import time { Date }
import server/owned

// Reads a list's `after` and `limit` from the query string.
pub type Paging = owned.Wanted<100>

// A date that Postgres can store. It has no year 0.
pub type Day = Date where it.year >= 1

// Postgres can't store a NUL, which a preview would otherwise let through.
type Storable = Text where not it.contains("\0"), "can't have a NUL"

// Why a supervisor wrote off a gap, or cancelled an entry.
pub type Reason = Storable where 1 <= it.char_count() <= 200

// Tomorrow in UTC is allowed, since it's today somewhere.
pub fn refuse_future(date: Date) {
  if date > time.date(Clock.now() + 24h) {
    fail error.bad_request("That date is in the future.", code: "future_date")
  }
}
