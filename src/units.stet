// An item's units, and how many pieces each of them held on a given date.
import sql { Row }
import time { Date }

// The books are kept in this unit. Every item has it.
pub const piece: Str = "piece"

// A quantity, a pack size, or the product of the two.
pub type Amount = Int where 1 <= it <= 1_000_000_000

// One spelling for each unit, so that "Box" can't become a second kind of box.
pub type UnitName = Text
  where is_unit_name(it), "must be 1 to 40 lower-case letters, digits or hyphens"

fn is_unit_name(name: Str) -> Bool {
  1 <= name.size <= 40 and name.bytes.all(byte => byte is 'a'..='z' | '0'..='9' | '-')
}

pub const max_sizes = 50  // For one item.

// It's in force from `valid_from` until the same unit's next size begins.
pub data PackSize { unit: Text, pieces: Amount, valid_from: Date }
pub PackSize is Row

pub spec fn has_begun(pack: PackSize, unit: Str, date: Date) -> Bool {
  pack.unit == unit and pack.valid_from <= date
}

pub spec fn is_known(packs: [PackSize], unit: Str, date: Date) -> Bool {
  unit == piece or any pack in packs { has_begun(pack, unit, date) }
}

pub spec fn is_in_force(packs: [PackSize], unit: Str, date: Date, size: Int) -> Bool {
  if unit == piece { return size == 1 }
  any pack in packs {
    has_begun(pack, unit, date) and pack.pieces == size and every other in packs {
      if has_begun(other, unit, date) { other.valid_from <= pack.valid_from }
    }
  }
}

pub fn size_on(packs: [PackSize], unit: Str, date: Date) -> Amount? {
  claim (result is not none) == is_known(packs, unit, date)
  claim if result is some(size) { is_in_force(packs, unit, date, size) }

  if unit == piece { return 1 }
  var latest: (Date, Amount)? = none
  for at, pack in packs {
    invariant if latest is some((since, size)) {
      any seen in packs[..at] {
        has_begun(seen, unit, date) and seen.valid_from == since and seen.pieces == size
      }
    }

    invariant every seen in packs[..at] {
      if has_begun(seen, unit, date) { latest is some((since, _)) and seen.valid_from <= since }
    }

    if pack.valid_from > date or pack.unit != unit { continue }
    if latest is some((since, _)) and since >= pack.valid_from { continue }
    latest = (pack.valid_from, pack.pieces)
  }

  latest?.1
}

pub data Conversion { pack_size: Amount, pieces: Amount }
pub type Unconvertible = no_pack_size | too_many_pieces

pub fn convert(packs: [PackSize], quantity: Amount, unit: Str, date: Date) -> Conversion {
  claim succeeds == (size_on(packs, unit, date) is some(size) and quantity * size <= 1_000_000_000)
  claim if succeeds { is_in_force(packs, unit, date, result.pack_size) }
  claim if succeeds { result.pieces == quantity * result.pack_size }

  pack_size = size_on(packs, unit, date) else fail Unconvertible.no_pack_size
  pieces = Amount.of(quantity * pack_size) else fail Unconvertible.too_many_pieces
  Conversion { pack_size, pieces }
}

// When the unit's first size after that date begins.
pub fn next_begins(packs: [PackSize], unit: Str, after: Date) -> Date? {
  claim every pack in packs {
    if pack.unit == unit and pack.valid_from > after {
      result is some(next) and next <= pack.valid_from
    }
  }

  claim if result is some(next) {
    next > after and any pack in packs { pack.unit == unit and pack.valid_from == next }
  }

  packs
    .filter(pack => pack.unit == unit and pack.valid_from > after)
    .map(pack => pack.valid_from)
    .min()
}
