import ./helpers { expect_panic }

test "a matrix keeps its rows in order" {
  matrix = Matrix<i8>.from_rows([[1, 2, 3], [4, 5, 6]])
  expect matrix.rows == 2 and matrix.columns == 3
  expect matrix.at(1, 0) == 4 and matrix.row(1) == [4, 5, 6]
  expect matrix == Matrix<i8>.new(2, 3, [1, 2, 3, 4, 5, 6])
  expect matrix.transposed() == Matrix<i8>.from_rows([[1, 4], [2, 5], [3, 6]])
}

test "rows of different lengths are refused" {
  expect Matrix<i8>.from_rows([[1, 2], [3, 4], [5]]) fails UnevenRow {
    row: 2,
    length: 1,
    expected: 2,
  }
}

test "an empty matrix keeps its other size" {
  expect Matrix<i8>.new(0, 3, []).transposed() == Matrix<i8>.from_rows([[], [], []])
  expect Matrix<i8>.from_rows([]) == Matrix<i8>.new(0, 0, [])
}

test "an entry past the end of a row is a panic, and not the next row's" {
  matrix = Matrix<i8>.from_rows([[1, 2, 3], [4, 5, 6]])
  (row, column) = each((0, 3), (2, 0))
  expect_panic(() => { _ = matrix.at(row, column) })
}
