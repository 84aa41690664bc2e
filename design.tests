import ./helpers { expect_panic }

test wrap {
  127, 8      => 127
  128, 8      => -128
  -129, 8     => 127
  1, 1        => -1
  70_000, 16  => 4464
  1 << 31, 32 => -2_147_483_648
  -5, 64      => -5
}

test "a wrapped sum fits the width, and differs by whole turns" (sum: Int, bits: Bits) {
  turn = i128(1) << bits
  expect -turn / 2 <= i128(wrap(sum, bits)) < turn / 2
  expect (i128(sum) - i128(wrap(sum, bits))) % turn == 0
}

test "tiles cover an axis with no gap or overlap" {
  axis = Axis { size: each(0..10), step: each(1..12) }
  var covered = 0
  for tile in 0..axis.tiles() {
    expect axis.first(tile) == covered and axis.length(tile) <= axis.longest()
    covered += axis.length(tile)
  }

  expect covered == axis.size
  expect not axis.has(-1) and not axis.has(axis.tiles())
}

test "the default design is the one in the README" {
  expect Design {} == Design {
    rows: 32,
    columns: 32,
    tile_height: 128,
    weight_banks: 2,
    accumulators: 2,
    accumulator_bits: 32,
    load_speed: 1,
  }
}

test "a load speed below 1 is a panic, like any other setting that's out of range" {
  too_low = each(0, -1, Int.min_value())
  expect_panic(() => { _ = Design { load_speed: too_low } })
  expect_panic(() => { _ = Design { weight_banks: too_low } })
}
