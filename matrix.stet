// A table of numbers, kept a row at a time.

pub type Matrix<T: Plain> {
  pub readonly rows: Size,
  pub readonly columns: Size,
  pub readonly entries: List<T>,
} where entries.size == rows * columns

// A row has a different length from the first one.
pub data UnevenRow { row: Size, length: Size, expected: Size }

UnevenRow is Shown {
  fn text(self) -> Text {
    "row {@row} has length {@length}, but row 0 has length {@expected}"
  }
}

// Takes the first row's entries, then the second's, and so on.
pub fn Matrix.new(rows: Size, columns: Size, take entries: List<T>) -> Matrix<T> {
  require entries.size == rows * columns

  Matrix { rows, columns, entries }
}

pub fn Matrix.from_rows(rows: [List<T>]) -> Matrix<T> fails UnevenRow {
  columns = rows.first()?.size else 0
  var entries = List<T>()
  for row, values in rows {
    if values.size != columns {
      fail UnevenRow { row, length: values.size, expected: columns }
    }

    entries.extend(values)
  }

  Matrix.new(rows.size, columns, entries)
}

// Calls `entry` with each row and column, a row at a time.
pub fn Matrix.filled_by(rows: Size, columns: Size, entry: fn(Size, Size) -> T) -> Matrix<T> {
  if columns == 0 { return Matrix<T>.new(rows, 0, []) }  // Its rows may be too many to visit.

  var entries = List<T>()
  entries.reserve(rows * columns)
  for row in 0..rows {
    for column in 0..columns { entries.push(entry(row, column)) }
  }

  Matrix.new(rows, columns, entries)
}

pub fn Matrix.at(self, row: Size, column: Size) -> T {
  require row < @rows, column < @columns

  @entries[row * @columns + column]
}

pub fn Matrix.row(self, row: Size) -> [T] {
  require row < @rows

  @entries[row * @columns..(row + 1) * @columns]
}

pub fn Matrix.transposed(self) -> Matrix<T> {
  Matrix<T>.filled_by(@columns, @rows, (row, column) => @at(column, row))
}
