// What goes into a run of a program, and what comes out.
import ./design { Bits, Shape, fits, wrap, wraps_to }
import ./exact { exact_entries, exact_entry }
import ./matrix { Matrix }
import ./program { Program }

// `wrapped` counts the entries whose exact value didn't fit the accumulator.
pub data Product { matrix: Matrix<Int>, wrapped: Size }

// The first rule: each entry is the ordinary product's, at the accumulator's width.
internal spec fn Product.is_exact(self, left: Matrix<i8>, right: Matrix<i8>, bits: Bits) -> Bool {
  @matrix.rows == left.rows
    and @matrix.columns == right.columns
    and @wrapped == misfits(exact_entries(left, right), bits)
    and every row in 0..left.rows {
      every column in 0..right.columns {
        @matrix.entries.get(row * right.columns + column) is some(held)
          and wraps_to(exact_entry(left, right, row, column), held, bits)
      }
    }
}

pub type RunError =
  | depths_differ(Size, Size)  // The left matrix's columns, and the right one's rows.
  | wrong_shape(Shape, Shape)  // The program's, and the matrices'.
  | tiles_not_stored(Size)

RunError is Shown {
  fn text(self) -> Text {
    match self {
      :depths_differ(left, right) => "the left matrix has {left.with_noun("column")}, but the right one has {right.with_noun("row")}"
      :wrong_shape(planned, given) => "the program is for {planned}, but the matrices are {given}"
      :tiles_not_stored(count) => "the program leaves {count.with_noun("tile")} unstored"
    }
  }
}

internal fn shape_of(left: Matrix<i8>, right: Matrix<i8>) -> Shape fails RunError {
  if left.columns != right.rows { fail :depths_differ(left.columns, right.rows) }
  Shape { rows: left.rows, depth: left.columns, columns: right.columns }
}

// The memory that a run's stores write to.
internal type Output {
  internal readonly shape: Shape,
  internal readonly bits: Bits,
  entries: List<Int>,
  wrapped: Size = 0,

  // What was stored in each entry, before it was wrapped.
  internal readonly sums: ProofOnly<List<Int>>,
}
  claim @entries.size == @shape.rows * @shape.columns and @sums.size == @entries.size
  claim every at, held in @entries { wraps_to(@sums[at], held, @bits) }

// This stays true as long as no entry is stored twice.
internal spec fn Output.has_right_count(self) -> Bool { @wrapped == misfits(@sums, @bits) }

internal spec fn misfits(sums: [Int], bits: Bits) -> Int { sums.count(sum => not fits(sum, bits)) }

internal spec fn can_run(program: Program, left: Matrix<i8>, right: Matrix<i8>) -> Bool {
  tiling = program.tiling
  left.rows == tiling.rows.size
    and left.columns == tiling.depth.size
    and right.rows == tiling.depth.size
    and right.columns == tiling.columns.size
    and program.is_complete()
}

// Fails unless the program computes the whole product of these matrices.
internal fn Output.new(program: Program, left: Matrix<i8>, right: Matrix<i8>) -> Output
    fails RunError {
  claim succeeds == can_run(program, left, right)
  claim if succeeds {
    result.shape == program.tiling.shape()
      and result.bits == program.schedule.design.accumulator_bits
      and result.has_right_count()
      and every sum in result.sums { sum == 0 }
  }

  shape = shape_of(left, right)
  if shape != program.tiling.shape() { fail :wrong_shape(program.tiling.shape(), shape) }
  if program.tiles_left() > 0 { fail :tiles_not_stored(program.tiles_left()) }

  entries = List.filled(shape.rows * shape.columns, 0)
  Output {
    shape,
    bits: program.schedule.design.accumulator_bits,
    sums: proof_only(entries),
    entries,
  }
}

// Sums are kept exact until here. Wrapping once gives the same bits as wrapping after each
// addition, and shows whether anything was lost.
internal fn Output.store_row(edit self, row: Size, first_column: Size, sums: [Int]) {
  spec start = row * (old @shape).columns + first_column

  claim @shape == old @shape and @bits == old @bits
  claim every at, sum in @sums {
    sum == if start <= at < start + sums.size { sums[at - start] } else { (old @sums)[at] }
  }

  claim if (old self).has_right_count()
      and every at in start..start + sums.size { (old @sums).get(at) == 0 } {
    @has_right_count()
  }

  first = row * @shape.columns + first_column
  @wrapped += wrap_all(sums, @bits, edit @entries[first..first + sums.size])
  @sums = proof_only(@sums[..first] + sums + @sums[first + sums.size..])
}

// Returns how many of the sums didn't fit.
inline fn wrap_all(sums: [Int], bits: Bits, edit entries: [Int]) -> Int {
  require entries.size == sums.size

  claim every at, sum in sums { wraps_to(sum, entries[at], bits) }
  claim result == misfits(sums, bits)

  var wrapped = 0
  for at, sum in sums {
    entries[at] = wrap(sum, bits)
    wrapped += Int(entries[at] != sum)
  }

  wrapped
}

internal fn Output.into_product(take self) -> Product {
  claim result.matrix.rows == old @shape.rows and result.matrix.columns == old @shape.columns
  claim every at, held in result.matrix.entries { wraps_to((old @sums)[at], held, old @bits) }
  claim if (old self).has_right_count() { result.wrapped == misfits(old @sums, old @bits) }

  Product { matrix: Matrix.new(@shape.rows, @shape.columns, take @entries), wrapped: @wrapped }
}
