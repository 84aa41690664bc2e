// A timeline as text, for a terminal.
part of timeline

internal fn Tally.share(self, activity: Activity) -> Text {
  count = @of(activity)
  percent = if count == 0 { 0.0 } else { 100.0 * F64(count) / F64(@total()) }
  "{percent.to_fixed(1)}%"
}

// Where the cell-cycles went. It's also the key to the symbols in a chart or a film.
pub fn Timeline.summary(self) -> Text {
  tally = @tally()
  lines = Activity.all.map(activity => {
    line: List<Text> = [
      "{activity.symbol} {activity.name}",
      tally.of(activity).text().with_commas(),
      tally.share(activity),
      activity.meaning,
    ]

    line
  })

  heading = "{@cycles.with_noun("cycle")} on a grid of {@design.rows}x{@design.columns}\n"
  heading + unicode.format_table(lines, [:left, :right, :right, :left])
}

// A line for each cell, with a symbol for each cycle. It stops early if the program does.
pub fn Timeline.chart(self, from: Cycle, until: Cycle) -> Text {
  require from <= until

  end = min(until, @cycles)
  var ruler = ""
  for cycle in from..end {
    if cycle % 10 == 0 and ruler.size <= cycle - from {
      ruler.add(" ".repeat(cycle - from - ruler.size))
      ruler.add("{cycle} ")
    }
  }

  if ruler.is_empty() and from < end { ruler = "{from}" }
  var lines: List<List<Text>> = [["cycle", ruler.trim_end()]]
  for row in 0..@design.rows {
    for column in 0..@design.columns {
      var symbols = ""
      for cycle in from..end { symbols.push_char(@activity(row, column, cycle).symbol) }
      lines.push(["{row},{column}", symbols])
    }
  }

  unicode.format_table(lines, [:left, :left])
}

// The grid on each cycle, side by side. It stops early if the program does.
pub fn Timeline.film(self, from: Cycle, until: Cycle) -> Text {
  require from <= until

  var lines = List.filled(@design.rows + 1, List<Text>())
  for cycle in from..min(until, @cycles) {
    lines[0].push("{cycle}")
    for row in 0..@design.rows {
      var symbols = ""
      for column in 0..@design.columns { symbols.push_char(@activity(row, column, cycle).symbol) }
      lines[row + 1].push(symbols)
    }
  }

  if lines[0].is_empty() { return "" }
  unicode.format_table(lines, List.filled(lines[0].size, unicode.Align.left))
}
