// Compares the plans for a job whose instructions would take gigabytes to keep.
import systolic { Comparison, Design, Shape }
import tasks

fn main() {
  shape = Shape { rows: 100_000, depth: 2048, columns: 20_000 }
  start = Clock.monotonic()
  limits = tasks.Limits { memory: 100_000_000 }
  comparison = tasks.isolated(limits: limits, () => Comparison.new(Design {}, shape))
  elapsed = Clock.monotonic() - start

  figures = comparison.entries.map(entry => (Int(entry.cycles), entry.loads))
  if figures != [(4_000_620_127, 31_280_000), (4_015_455_689, 15_640_000)] {
    panic("the cycles and loads are {figures}")
  }

  if comparison.best.group_size != 1 { panic("the best size is wrong") }
  Console.print("compared {shape} in {elapsed}")
}
