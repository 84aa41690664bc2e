// Compares a few compounds on a tiny grid, and then shows why a larger grid sits idle.
import systolic { Activity, Comparison, Design, Matrix, Program, Shape, Timeline }
import unicode

const names: List<Text> = ["ethanol", "glycine", "urea", "aspirin", "cysteine"]

// Each compound's atoms of carbon, hydrogen, nitrogen, oxygen and sulfur.
const formulas: List<List<i8>> = [
  [2, 6, 0, 1, 0],
  [2, 5, 1, 2, 0],
  [1, 4, 2, 1, 0],
  [9, 8, 0, 4, 0],
  [3, 7, 1, 2, 1],
]

fn compare_compounds() {
  compounds = Matrix<i8>.from_rows(formulas)
  transposed = compounds.transposed()
  design = Design { rows: 3, columns: 3, weight_banks: 1 }
  program = Program.plan(design, systolic.shape_of(compounds, transposed))
  overlaps = systolic.run(program, compounds, transposed).matrix

  Console.print("The dot product of each pair of formulas:")
  for row, name in names {
    numbers = overlaps.row(row).map(overlap => "{overlap}".pad_start(4))
    Console.print("{name.pad_end(8)}{numbers.join("")}")
  }

  timeline = Timeline.new(program)
  Console.print("\n{timeline.summary()}")
  Console.print("The first tile, a cycle at a time:\n{timeline.film(2, 15)}")
  Console.print("The whole run, a cell at a time:\n{timeline.chart(0, timeline.cycles)}")
}

fn shares(title: Str, program: Program) -> List<Text> {
  timeline = Timeline.new(program)
  tally = timeline.tally()
  var line: List<Text> = [title, timeline.cycles.with_commas()]
  for activity in Activity.all {
    line.push("{(100.0 * F64(tally.of(activity)) / F64(tally.total())).to_fixed(0)}%")
  }

  line
}

fn print_shares(title: Str, lines: [List<Text>]) {
  var heading: List<Text> = [title, "cycles"]
  for activity in Activity.all { heading.push(activity.name) }
  alignments = List.filled_by(heading.size, at => if at == 0 { unicode.Align.left } else { :right })
  Console.print(unicode.format_table([heading] + lines, alignments).trim_end())
}

fn compare_workloads() {
  even = Shape { rows: 1024, depth: 256, columns: 1024 }
  one_bank = Design { weight_banks: 1, accumulators: 8 }
  print_shares("On a 32x32 grid", [
    shares("1024 compounds, 256 features", Program.plan(Design {}, even)),
    shares("  33 features", Program.plan(Design {}, Shape { ..even, depth: 33 })),
    shares("  one against all", Program.plan(Design {}, Shape { ..even, rows: 1 })),
    shares("  all against one", Program.plan(Design {}, Shape { ..even, columns: 1 })),
    shares("  one accumulator", Program.plan(Design { accumulators: 1 }, even)),
    shares("  one weight bank", Program.plan(one_bank, even)),
    shares("    in groups of 2", Program.grouped_plan(one_bank, even, 2)),
    shares("    in the best groups", Program.best_plan(one_bank, even)),
  ])

  Console.print("\nEach group size, with one weight bank and 8 accumulators:")
  Console.print(Comparison.new(one_bank, even).text().trim_end())
}

// With one row there's nothing to group, but a wider path for the weights helps.
fn compare_load_speeds() {
  shape = Shape { rows: 1, depth: 2048, columns: 1000 }
  design = Design { weight_banks: 16 }
  Console.print("\nOne compound against 1,000, with 2,048 features and 16 weight banks:")
  print_shares("On a 32x32 grid", [
    shares("load speed 1", Program.plan(design, shape)),
    shares("load speed 4", Program.plan(Design { ..design, load_speed: 4 }, shape)),
  ])
}

fn main() {
  compare_compounds()
  compare_workloads()
  compare_load_speeds()
}
