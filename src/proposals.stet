// The route that shows which corrections would explain a count.
import format { Flat }
import json { Json }
import time { Date }
import server/db
import server/http
import server/verbs { Verbs }
import ./access { Reader }
import ./ledger { Kind, Money, Summary }
import ./ranking { Points, Ranked, Score }
import ./stock
import ./units { Amount }

pub fn add_routes(edit router: http.Router<access.Login>) {
  // The largest books take a second or two to search, which is done behind other requests.
  router.with(http.Options { ..stock.replay_limits, slow: :finish }, group => {
    group.read("GET /counts/:count_id/proposals", list_proposals)
  })
}

data ProposalList is Json { count_id: Int, gap: Int, proposals: List<ProposalView> }

// Its first three fields are what a supervisor sends to approve it.
data ProposalView {
  movement_id: Int,
  unit: Text,
  pieces: Int,
  price_per_piece: PiecePrice?,
  booked: Booked,
  usual: UsualView,
  score: Points,
  score_from: Score,
  before: GapAndSummary,
  after: GapAndSummary,
  value_change: Money,
}

// In JSON, the summary's fields follow the count's gap in one object.
data GapAndSummary { gap: Int, summary: Flat<Summary> }

type PiecePrice = Decimal(6)

data Booked {
  kind: Kind,
  date: Date,
  quantity: Int,
  unit: Text,
  pieces: Int,
  price_per_piece: PiecePrice?,
}

data UsualView { pieces: Int?, price_per_piece: PiecePrice? }

fn list_proposals(_: Reader, request: http.Request, count_id: Int) -> ProposalList {
  (books, count) = db.snapshot(tx => stock.load_for_count(edit tx, count_id))
  request.compute(() => ProposalList {
    count_id,
    gap: count.gap(ledger.balances(books.movements)),
    proposals: ranking.best_proposals(books, count).map(view),
  })
}

fn view(ranked: Ranked) -> ProposalView {
  spec checked = ranked.proposal

  claim result.movement_id == checked.movement.id
    and result.unit == checked.unit
    and result.pieces == checked.conversion.pieces
  claim result.before.gap == checked.gap_before and result.before.summary.value == checked.before
  claim result.after.gap == checked.gap_after and result.after.summary.value == checked.after
  claim checked.before.stock.value.units + result.value_change.units
    == checked.after.stock.value.units

  found = ranked.proposal
  movement = found.movement
  ProposalView {
    movement_id: movement.id,
    unit: found.unit,
    pieces: found.conversion.pieces,
    price_per_piece: price_per_piece(movement.total_paid, found.conversion.pieces),
    booked: Booked {
      kind: movement.kind,
      date: movement.date,
      quantity: movement.quantity,
      unit: movement.unit,
      pieces: movement.pieces,
      price_per_piece: price_per_piece(movement.total_paid, movement.pieces),
    },
    usual: UsualView {
      pieces: ranked.usual.pieces.map(
        pieces => pieces.round().to_int() else panic("a median of Amounts fits")
      ),
      price_per_piece: ranked.usual.price_per_piece.map(rounded_price),
    },
    score: ranked.score.total(),
    score_from: ranked.score,
    before: GapAndSummary { gap: found.gap_before, summary: Flat(found.before) },
    after: GapAndSummary { gap: found.gap_after, summary: Flat(found.after) },
    value_change: found.after.stock.value - found.before.stock.value,
  }
}

fn price_per_piece(total_paid: ledger.Price?, pieces: Amount) -> PiecePrice? {
  total_paid.map(paid => rounded_price(F64(paid.units) / 100 / F64(pieces)))
}

fn rounded_price(exact: F64) -> PiecePrice {
  PiecePrice.from_float(exact, :half_even) else panic("a piece costs no more than a Price")
}
