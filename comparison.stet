// Compares the grouped plans for one job, without building them.
import unicode
import ./design { Count, Design, Shape }
import ./dry_run
import ./schedule { Cycle }
import ./timeline { Activity, Tally }

// What the grouped plan of one size costs.
pub data PlanCost { group_size: Count, cycles: Cycle, loads: Int, tally: Tally }

// `entries` has each group size in order, from 1. `best` is the best of those, and a program with
// some other order may be faster still.
pub type Comparison { pub readonly entries: List<PlanCost>, pub readonly best: PlanCost }
  claim @entries.get(@best.group_size - 1) == @best
  claim every at, entry in @entries { entry.group_size == at + 1 }
  claim every entry in @entries {
    @best.cycles <= entry.cycles
      and (@best.cycles < entry.cycles or @best.loads <= entry.loads)
      and (@best.cycles < entry.cycles
        or @best.loads < entry.loads
        or @best.group_size <= entry.group_size)
  }

pub fn Comparison.new(design: Design, shape: Shape) -> Comparison {
  claim result.entries.size
    == max(1, min(design.accumulators, shape.rows.ceil_div(design.tile_height)))

  // A size above the number of row tiles makes the same one group.
  tiling = design.tiling(shape)
  largest = max(1, min(design.accumulators, tiling.rows.tiles()))

  // With one depth tile, every size gives the same program.
  plain = cost_of(design, shape, 1)
  entries = List.filled_by(largest, at => if at == 0 or tiling.depth.tiles() == 1 {
    PlanCost { ..plain, group_size: at + 1 }
  } else {
    cost_of(design, shape, at + 1)
  })

  best = entries.min_by(entry => (entry.cycles, entry.loads, entry.group_size))
    else panic("size 1 has an entry")
  Comparison { best, entries }
}

// The cycles that the best size saves against size 1, which is `Program.plan`.
pub fn Comparison.cycles_saved(self) -> Cycle { @entries[0].cycles - @best.cycles }

// A table with a line for each size.
Comparison is Shown {
  fn text(self) -> Text {
    var heading: List<Text> = ["size", "cycles", "loads"]
    for activity in Activity.all { heading.push(activity.name) }
    var lines = [heading].list()
    for entry in @entries {
      var line: List<Text> = [
        entry.group_size.with_commas(),
        entry.cycles.with_commas(),
        entry.loads.with_commas(),
      ]

      for activity in Activity.all { line.push(entry.tally.share(activity)) }
      if entry.group_size == @best.group_size { line.push("<- best") }
      lines.push(line)
    }

    saved: Text = if @cycles_saved() == 0 {
      "no cycles"
    } else {
      @cycles_saved().with_noun("cycle")
    }

    unicode.format_table(lines, List.filled(heading.size, unicode.Align.right))
      + "The best size saves {saved} against size 1.\n"
  }
}

fn cost_of(design: Design, shape: Shape, group_size: Count) -> PlanCost {
  claim result.group_size == group_size

  totals = dry_run.totals_of(design, shape, group_size)
  PlanCost { group_size, cycles: totals.cycles, loads: totals.loads, tally: totals.tally }
}
