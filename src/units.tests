import ./samples { january }

// These are out of order on purpose.
const history: List<PackSize> = [
  PackSize { unit: "box", pieces: 50, valid_from: january(20) },
  PackSize { unit: "carton", pieces: 1000, valid_from: january(15) },
  PackSize { unit: "box", pieces: 100, valid_from: january(10) },
]

test "a size is in force from its first day until the next one begins" {
  expect convert(history, 12, "box", january(9)) fails :no_pack_size
  expect convert(history, 12, "box", january(each(10, 19))).pieces == 1200
  expect convert(history, 12, "box", january(each(20, 31))).pieces == 600
}

expect convert([], 12, "piece", january(1)).pieces == 12
expect convert(history, 1_000_000, "carton", january(15)).pieces == 1_000_000_000
expect convert(history, 1_000_001, "carton", january(15)) fails :too_many_pieces
expect is_unit_name("box-50") and not is_unit_name("Box") and not is_unit_name("")
expect is_unit_name("a".repeat(40)) and not is_unit_name("a".repeat(41))
