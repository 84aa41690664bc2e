// Facts for proofs about a table that's kept a row at a time.

// Opaque, so that a proof goes by these claims and not by multiplying out.
internal spec fn place(row: Int, column: Int, width: Int) -> Int {
  opaque

  claim if 0 <= row and 0 <= column < width {
    result >= 0 and result / width == row and result % width == column
  }

  row * width + column
}

internal proof fn place_is_inside(row: Int, column: Int, height: Int, width: Int) {
  require 0 <= row < height, 0 <= column < width

  claim 0 <= place(row, column, width) < height * width
}
