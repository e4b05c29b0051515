// The refusals that routes on several subjects give.
import error
import ./units { Unconvertible }

pub fn books_closed() -> error.Error {
  error.conflict("A write-off has closed those books.", code: "books_closed")
}

pub fn unconvertible(reason: Unconvertible) -> error.Error {
  match reason {
    :no_pack_size => error.conflict("That unit had no size on that date.", code: "no_pack_size")
    :too_many_pieces => error.bad_request("That's over a billion pieces.", code: "too_many_pieces")
  }
}
