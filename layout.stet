// Facts for proofs about a table that's kept a row at a time.

// An item's index. The claim shows that no two items share one.
internal spec fn place(row: Int, column: Int, width: Int) -> Int {
  opaque

  claim if 0 <= row and 0 <= column < width {
    result >= 0 and result / width == row and result % width == column
  }

  row * width + column
}

internal proof fn place_is_inside(row: Int, column: Int, height: Int, width: Int) {
  require 0 <= row < height, 0 <= column < width

  claim 0 <= place(row, column, width) < height * width
}

// Some neighbors in one row have neighboring places, which nothing else in the table has.
internal proof fn neighbors(row: Int, first: Int, count: Int, height: Int, width: Int) {
  require 0 <= row < height, 0 <= first, 0 <= count, first + count <= width

  spec start = row * width + first

  claim 0 <= start and start + count <= height * width
  claim every r in 0..height {
    every c in 0..width {
      if r == row {
        place(r, c, width) == start + c - first
      } else {
        not start <= place(r, c, width) < start + count
      }
    }
  }
}

// An item of the table, or 0 if there's no such item.
internal spec fn item_at(items: [Int], row: Int, column: Int, width: Int) -> Int {
  items.get(place(row, column, width)) else 0
}

internal spec fn row_of<T: Exact>(items: [T], row: Int, width: Int) -> [T] {
  if 0 <= row and 0 <= width and row * width + width <= items.size {
    items[row * width..row * width + width]
  } else {
    []
  }
}
