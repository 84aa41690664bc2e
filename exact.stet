// Ordinary integer multiplication, as claims state it. Its arithmetic never overflows.
import ./layout { place }
import ./matrix { Matrix }

// An entry, or 0 beyond the matrix's edge.
internal spec fn entry(matrix: Matrix<i8>, row: Int, column: Int) -> Int {
  opaque

  claim -128 <= result <= 127

  if not (0 <= row < matrix.rows and 0 <= column < matrix.columns) { return 0 }
  matrix.entries[row * matrix.columns + column]
}

// Part of a matrix.
internal spec data Block { first_row: Int, first_column: Int, rows: Int, columns: Int }

// An entry of a block, counted from its corner, or 0 beyond the block's edge.
internal spec fn entry_in(matrix: Matrix<i8>, block: Block, row: Int, column: Int) -> Int {
  if row < block.rows and column < block.columns {
    entry(matrix, block.first_row + row, block.first_column + column)
  } else {
    0
  }
}

// The part of the product's entry at (row, column) that comes from the depths `from..until`.
internal spec fn dot(
  left: Matrix<i8>,
  right: Matrix<i8>,
  row: Int,
  column: Int,
  from: Int,
  until: Int,
) -> Int {
  decreases until - from

  claim -16_384 * max(until - from, 0) <= result <= 16_384 * max(until - from, 0)

  if until <= from { return 0 }
  k = until - 1
  dot(left, right, row, column, from, k) + entry(left, row, k) * entry(right, k, column)
}

internal proof fn dot_splits(
  left: Matrix<i8>,
  right: Matrix<i8>,
  row: Int,
  column: Int,
  middle: Int,
  until: Int,
) {
  require 0 <= middle <= until
  decreases until - middle

  claim dot(left, right, row, column, 0, until)
    == dot(left, right, row, column, 0, middle) + dot(left, right, row, column, middle, until)

  if middle < until { dot_splits(left, right, row, column, middle, until - 1) }
}

// An entry of the ordinary product.
internal spec fn exact_entry(left: Matrix<i8>, right: Matrix<i8>, row: Int, column: Int) -> Int {
  dot(left, right, row, column, 0, left.columns)
}

// All of its entries, a row at a time.
internal spec fn exact_entries(left: Matrix<i8>, right: Matrix<i8>) -> [Int] {
  width = max(right.columns, 1)
  range_list(0, left.rows * right.columns)
    .map(at => exact_entry(left, right, at / width, at % width))
}
