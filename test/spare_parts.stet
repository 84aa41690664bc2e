// Compares the plans for large jobs, on designs with generous numbers of parts.
import systolic { Comparison, Design, PlanCost, Shape }
import tasks

const large = Shape { rows: 100_000, depth: 2048, columns: 20_000 }
const huge = Shape { rows: 1_000_000, depth: 2048, columns: 1_000_000 }

fn compare(design: Design, shape: Shape) -> Comparison {
  start = Clock.monotonic()
  limits = tasks.Limits { cpu: :total(10s), memory: 100_000_000 }
  comparison = tasks.isolated(limits: limits, () => Comparison.new(design, shape))
  parts = "{design.weight_banks} banks and {design.accumulators} accumulators"
  Console.print("compared {shape} with {parts} in {Clock.monotonic() - start}")
  comparison
}

fn check(entry: PlanCost, size: Int, cycles: Int, loads: Int) {
  if entry.group_size != size or entry.cycles != cycles or entry.loads != loads {
    panic("size {entry.group_size} has {entry.cycles} cycles and {entry.loads} loads")
  }
}

fn main() {
  for accumulators in [783, 1024] {
    comparison = compare(Design { accumulators }, large)
    if comparison.entries.size != 782 { panic("there are {comparison.entries.size} entries") }
    check(comparison.entries[0], size: 1, cycles: 4_000_620_127, loads: 31_280_000)
    check(comparison.best, size: 782, cycles: 4_000_000_223, loads: 40_000)
    if comparison.cycles_saved() != 619_904 { panic("it saves {comparison.cycles_saved()}") }
  }

  for (accumulators, size, loads) in [(128, 112, 280_000), (256, 196, 160_000)] {
    check(compare(Design { accumulators }, large).best, size, cycles: 4_000_000_223, loads)
  }

  for weight_banks in [25, 100] {
    comparison = compare(Design { weight_banks, accumulators: 16 }, huge)
    check(comparison.entries[0], size: 1, cycles: 2_000_000_000_159, loads: 15_626_000_000)
    check(comparison.best, size: 14, cycles: 2_000_000_000_159, loads: 1_118_000_000)
  }

  generous = compare(Design { weight_banks: 1000, accumulators: 1024 }, huge)
  check(generous.entries[13], size: 14, cycles: 2_000_000_000_159, loads: 1_118_000_000)

  seven_banks = compare(Design { weight_banks: 7, accumulators: 64 }, large)
  check(seven_banks.best, size: 11, cycles: 4_000_000_127, loads: 2_880_000)
  if seven_banks.cycles_saved() != 0 { panic("it saves {seven_banks.cycles_saved()}") }
}
