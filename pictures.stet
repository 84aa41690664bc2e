// A timeline as text, for a terminal.
part of timeline

internal fn Tally.share(self, activity: Activity) -> Text {
  count = @of(activity)
  percent = if count == 0 { 0.0 } else { 100.0 * F64(count) / F64(@total()) }
  "{percent.to_fixed(1)}%"
}

// Where the cell-cycles went. It's also the key to the symbols in a chart or a film.
pub fn Timeline.summary(self) -> Text {
  tally = @tally()
  lines = Activity.all.map(activity => {
    line: List<Text> = [
      "{activity.symbol} {activity.name}",
      tally.of(activity).text().with_commas(),
      tally.share(activity),
      activity.meaning,
    ]

    line
  })

  heading = "{@cycles.with_noun("cycle")} on a grid of {@design.rows}x{@design.columns}\n"
  heading + unicode.format_table(lines, [:left, :right, :right, :left])
}

// A line for each cell, with a symbol for each cycle. It stops early if the program does.
pub fn Timeline.chart(self, from: Cycle, until: Cycle) -> Text {
  require from <= until

  end = min(until, @cycles)
  var lines: List<List<Text>> = [["cycle", ruler(from, end)]]
  for row in 0..@design.rows {
    for column in 0..@design.columns {
      var symbols = ""
      for cycle in from..end { symbols.push_char(@activity(row, column, cycle).symbol) }
      lines.push(["{row},{column}", symbols])
    }
  }

  unicode.format_table(lines, [:left, :left])
}

// Numbers the multiples of 10, each beginning above its own cycle.
fn ruler(from: Cycle, until: Cycle) -> Text {
  if from >= until { return "" }

  // A chart that shows no multiple of 10 still has to say where it is.
  first_offset = (-from).floor_mod(10)
  if first_offset >= until - from { return "{from}" }

  var line = ""
  for offset in first_offset..until - from by 10 {
    // A number of ten digits or more leaves no space before the next, which is then left out.
    has_room = line.is_empty() or line.size < offset
    if has_room {
      line.add(" ".repeat(offset - line.size))
      line.add_int(from + offset)
    }
  }

  line
}

// The grid on each cycle, side by side. It stops early if the program does.
pub fn Timeline.film(self, from: Cycle, until: Cycle) -> Text {
  require from <= until

  var lines = List.filled(@design.rows + 1, List<Text>())
  for cycle in from..min(until, @cycles) {
    lines[0].push("{cycle}")
    for row in 0..@design.rows {
      var symbols = ""
      for column in 0..@design.columns { symbols.push_char(@activity(row, column, cycle).symbol) }
      lines[row + 1].push(symbols)
    }
  }

  if lines[0].is_empty() { return "" }
  unicode.format_table(lines, List.filled(lines[0].size, unicode.Align.left))
}
