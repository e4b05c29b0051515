// Ranks the readings that could explain a count, by the gap closed, the price and the quantity.
import json { Json }
import ./ledger { Count, Ledger, Movement }
import ./proposal { Proposal }
import ./search { Reading }
import ./units { Amount }

const max_proposals = 10

// What's usual is taken from this many similar movements on each side, so that it follows prices
// and habits as they change.
const neighbors = 10

pub type Points = Decimal(2)

// A price or a quantity takes points away if the entry looked more usual as it was booked.
pub data Score { gap: Points, all_counts: Points, price: Points, quantity: Points }
pub Score is Json

pub fn Score.total(self) -> Points { @gap + @all_counts + @price + @quantity }

// Each is none if there's nothing to compare the movement with.
pub data Usual { price_per_piece: F64?, pieces: F64? }

pub data Ranked { proposal: Proposal, score: Score, usual: Usual }

data Candidate { at: Size, unit: Text, score: Score, usual: Usual }

// The likeliest comes first. Of two with the same score, the later movement does.
pub fn best_proposals(books: Ledger, count: Count) -> List<Ranked> {
  claim result.size <= 10
  claim every ranked in result { ranked.proposal.is_true_of(books, count) }

  habits = Habits.new(books.movements)
  var best = List<Candidate>()
  search.each_suspect(books, count, (at, readings) => {
    // Without these two invariants, the proof takes a long search.
    invariant best.size <= max_proposals

    usual = habits.around(at)
    for reading in readings {
      invariant best.size <= max_proposals  // Each insert is followed by a truncate.

      score = score_of(books.movements[at], reading, usual)
      place = best.partition_point(other => other.score.total() >= score.total())
      if place >= max_proposals { continue }
      best.insert(place, Candidate { at, unit: reading.unit, score, usual })
      best.truncate(max_proposals)
    }
  })

  best.map(candidate => {
    checked = proposal.propose(books, count, candidate.at, candidate.unit) catch _ {
      panic("the search only finds readings that the rule accepts")
    }

    Ranked { proposal: checked, score: candidate.score, usual: candidate.usual }
  })
}

fn score_of(movement: Movement, reading: Reading, usual: Usual) -> Score {
  Score {
    gap: points(30 * reading.gap_closed),
    all_counts: points(30 * reading.total_gap_closed),
    price: points(25 * support(movement.pieces, reading.pieces, pieces_paid_for(movement, usual))),
    quantity: points(15 * support(movement.pieces, reading.pieces, usual.pieces)),
  }
}

fn points(exact: F64) -> Points {
  Points.from_float(exact, :half_even) else panic("no part of a score is over 30")
}

// Goods that were free say nothing about prices.
fn paid_for(movement: Movement) -> F64? {
  paid = try movement.total_paid
  if paid > 0 { F64(paid.units) / 100 } else { none }
}

// How many pieces the movement's money would have bought at the usual price.
fn pieces_paid_for(movement: Movement, usual: Usual) -> F64? {
  (try paid_for(movement)) / (try usual.price_per_piece)
}

// Is 1 if the corrected pieces are just what's expected, -1 if the booked ones are, and 0 if
// they're equally far off or nothing is expected. Distance is by ratio, since a wrong unit
// multiplies.
fn support(booked: Amount, corrected: Amount, expected: F64?) -> F64 {
  require booked != corrected

  pieces = expected else return 0
  was_off = (F64(booked) / pieces).ln().abs()
  is_off = (F64(corrected) / pieces).ln().abs()
  (was_off - is_off) / (was_off + is_off)
}

data Sample { at: Size, value: F64 }
type Habits { prices: List<Sample> = [], received: List<Sample> = [], issued: List<Sample> = [] }

fn Habits.new(movements: [Movement]) -> Habits {
  var habits = Habits {}
  for at, movement in movements {
    if movement.is_write_off() { continue }
    pieces = F64(movement.pieces)
    if paid_for(movement) is some(paid) { habits.prices.push(Sample { at, value: paid / pieces }) }
    match movement.kind {
      :receipt => habits.received.push(Sample { at, value: pieces })
      :issue => habits.issued.push(Sample { at, value: pieces })
    }
  }

  habits
}

fn Habits.around(self, at: Size) -> Usual {
  Usual {
    price_per_piece: median_around(@prices, at),
    pieces: median_around(@received, at) else median_around(@issued, at),
  }
}

// Leaves out the movement's own sample, and is none if it has none. A median isn't moved far by a
// neighbor that's in the wrong unit too.
fn median_around(samples: [Sample], at: Size) -> F64? {
  own = samples.partition_point(sample => sample.at < at)
  if samples.get(own)?.at != at { return none }
  near = samples[..own].last_items(neighbors) + samples[own + 1..].first_items(neighbors)
  if near.is_empty() { return none }

  sorted = near.sorted_by(sample => sample.value)
  (sorted[(sorted.size - 1) / 2].value * sorted[sorted.size / 2].value).sqrt()
}
