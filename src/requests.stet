// Refuses whatever a request has that its route doesn't take, since to ignore it could carry out
// what was meant as a preview. The library only does that for the fields of a body that it reads.
import error
import json { Json }
import url
import server/http
import ./access { Login }

// The library's usual order of refusals, with the query's names checked once the caller is known.
pub data KnownNamesOnly {}

pub KnownNamesOnly is http.Order<Login> {
  fn answer(
    self,
    edit arrived: http.Arrived<Login>,
    steps: http.OrderSteps<Login>,
  ) -> http.Response {
    arrived.require_path()
    route = arrived.require_route()
    arrived.require_caller()
    taken = if route.writes { [] } else { names_taken_by(arrived.pattern(route)) }
    for sent in url.parse_query(arrived.request().target().cut('?').1 else "") {
      if not taken.has(sent.name) {
        unknown = error.bad_request("isn't taken in this route's query", code: "unknown_name")
        fail error.with_field(unknown, sent.name)
      }
    }

    arrived.run(steps, route)
  }
}

// A read takes no names in its query unless it's listed here.
fn names_taken_by(pattern: Str) -> List<Text> {
  match pattern {
    "/items" => ["after", "limit", "code"]
    "/accounts" | "/discrepancies" | "/write-offs" | "/items/:item_id/pack-sizes"
      | "/items/:item_id/movements" | "/items/:item_id/counts" | "/items/:item_id/corrections"
      | "/items/:item_id/resizes" | "/items/:item_id/write-offs"
      | "/items/:item_id/cancellations" => ["after", "limit"]
    else => []
  }
}

// The body of a write that takes no fields, which is either nothing or `{}`.
pub type NoFields {}

data EmptyObject is Json {}

pub NoFields is http.Input {
  source = :body
  fn read(request: http.Request, _name: Str) -> NoFields {
    sent = request.any_sent()  // A typed input can't be left out, as this body may be.
    if not sent.body().is_empty() { _ = sent.json_strict<EmptyObject>() }
    NoFields {}
  }
}
