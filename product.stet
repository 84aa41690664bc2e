// What goes into a run of a program, and what comes out.
import ./design { Bits, Shape, wrap }
import ./matrix { Matrix }
import ./program { Program }

// `wrapped` counts the entries whose exact value didn't fit the accumulator.
pub data Product { matrix: Matrix<Int>, wrapped: Size }

pub type RunError =
  | depths_differ(Size, Size)  // The left matrix's columns, and the right one's rows.
  | wrong_shape(Shape, Shape)  // The program's, and the matrices'.
  | tiles_not_stored(Size)

RunError is Shown {
  fn text(self) -> Text {
    match self {
      :depths_differ(left, right) => "the left matrix has {left.with_noun("column")}, but the right one has {right.with_noun("row")}"
      :wrong_shape(planned, given) => "the program is for {planned}, but the matrices are {given}"
      :tiles_not_stored(count) => "the program leaves {count.with_noun("tile")} unstored"
    }
  }
}

internal fn shape_of(left: Matrix<i8>, right: Matrix<i8>) -> Shape fails RunError {
  if left.columns != right.rows { fail :depths_differ(left.columns, right.rows) }
  Shape { rows: left.rows, depth: left.columns, columns: right.columns }
}

// The memory that a run's stores write to.
internal type Output { shape: Shape, bits: Bits, entries: List<Int>, wrapped: Size = 0 }

// Fails unless the program computes the whole product of these matrices.
internal fn Output.new(program: Program, left: Matrix<i8>, right: Matrix<i8>) -> Output
    fails RunError {
  shape = shape_of(left, right)
  if shape != program.tiling.shape() { fail :wrong_shape(program.tiling.shape(), shape) }
  if program.tiles_left() > 0 { fail :tiles_not_stored(program.tiles_left()) }

  Output {
    shape,
    bits: program.schedule.design.accumulator_bits,
    entries: List.filled(shape.rows * shape.columns, 0),
  }
}

// Sums are kept exact until here. Wrapping once gives the same bits as wrapping after each
// addition, and shows whether anything was lost.
internal fn Output.store_row(edit self, row: Size, first_column: Size, sums: [Int]) {
  first = row * @shape.columns + first_column
  edit entries = @entries[first..first + sums.size]
  var wrapped = 0
  for at, sum in sums {
    entries[at] = wrap(sum, @bits)
    wrapped += Int(entries[at] != sum)
  }

  @wrapped += wrapped
}

internal fn Output.into_product(take self) -> Product {
  Product { matrix: Matrix.new(@shape.rows, @shape.columns, take @entries), wrapped: @wrapped }
}
