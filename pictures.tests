import ./design { Shape }
import ./helpers { expect_cheap }

fn ragged_timeline() -> Timeline {
  design = Design { rows: 2, columns: 2, weight_banks: 1 }
  Timeline.new(Program.plan(design, Shape { rows: 3, depth: 3, columns: 2 }))
}

test "a summary has a line for each activity" {
  expect ragged_timeline().summary() == """
    17 cycles on a grid of 2x2
    # working   18  26.5%  multiplying two real numbers
    o padding    6   8.8%  multiplying zeros beyond a matrix's edge
    > filling    4   5.9%  waiting for the first row to reach it
    . draining  12  17.6%  waiting for earlier rows to get out
    w loading   16  23.5%  waiting for weights to shift in
    s storing   12  17.6%  waiting for a tile to be stored

    """
}

test "a summary of one cycle says so in the singular" {
  var program = Program.new(Design { rows: 1, columns: 1 }, Shape { rows: 1, depth: 1, columns: 1 })
  program.load(0, 0)
  expect Timeline.new(program).summary().starts_with("1 cycle on a grid of 1x1\n")
}

test "a chart has a line for each cell" {
  expect ragged_timeline().chart(1, 1000) == """
    cycle           10
    0,0    w###.ww###...sss
    0,1    w>###.ww###..sss
    1,0    w>###.wwooo..sss
    1,1    w>>###.wwooo.sss

    """
}

test "a chart numbers its first cycle just when it shows no multiple of 10" {
  (from, until, beginning) = each(
    (11, 20, "cycle  11\n0,0    .ww######\n"),
    (31, 100, "cycle  31\n0,0    ssss\n"),
    (19, 21, "cycle   20\n"),
    (11, 11, "cycle\n"),
    (35, 50, "cycle\n"),
  )
  design = Design { rows: 2, columns: 2, weight_banks: 1 }
  timeline = Timeline.new(Program.plan(design, Shape { rows: 9, depth: 3, columns: 2 }))
  expect timeline.cycles == 35 and timeline.chart(from, until).starts_with(beginning)
}

test "a chart leaves out a number that has no room" {
  rows = 2_000_000_000
  design = Design { rows: 1, columns: 1, tile_height: rows }
  timeline = Timeline.new(Program.plan(design, Shape { rows, depth: 1, columns: 1 }))
  expect timeline.chart(999_999_990, 1_000_000_021) == """
    cycle  999999990 1000000000          1000000020
    0,0    ###############################

    """
}

type Magnitude = Int where 0 <= it <= 50
type Window = Int where 0 <= it <= 40

test "a chart that shows a cycle has a number, and each number begins above its cycle" (
  magnitude: Magnitude,
  before_end: Window,
  length: Window,
) {
  rows = 1 << magnitude
  design = Design { rows: 1, columns: 1, tile_height: rows }
  timeline = Timeline.new(Program.plan(design, Shape { rows, depth: 1, columns: 1 }))
  from = max(timeline.cycles + 2 - before_end, 0)
  lines = timeline.chart(from, from + length).lines().map(line => copy line)
  margin = "cycle  ".size
  (ruler, shown) = (lines[0], max(lines[1].size - margin, 0))
  expect (ruler.words().count() > 1) == (shown > 0)
  for at in 1..ruler.size {
    if ruler[at - 1] == ' ' and ruler[at] != ' ' {
      expect margin <= at < margin + shown and ruler[at..].cut(' ').0 == "{from + at - margin}"
    }
  }
}

test "a chart of a long run is cheap" {
  expect_cheap(() => {
    shape = Shape { rows: 200_000, depth: 1, columns: 1 }
    timeline = Timeline.new(Program.plan(Design { rows: 1, columns: 1 }, shape))
    expect timeline.cycles == 200_910
    expect timeline.chart(0, timeline.cycles).contains("200890    200900\n")
  })
}

test "a film has a frame for each cycle" {
  expect ragged_timeline().film(7, 12) == """
    7   8   9   10  11
    ww  #w  ##  ##  .#
    w.  ww  ow  oo  oo

    """
}

test "there's nothing to draw after a program's end" {
  empty = Timeline.new(
    Program.plan(Design { rows: 1, columns: 1 }, Shape { rows: 0, depth: 1, columns: 1 })
  )
  expect empty.summary().contains("# working   0  0.0%")
  expect empty.chart(5, 9) == "cycle\n0,0\n" and empty.film(5, 9) == ""
}

test "the pictures of a grid that isn't square keep its rows and columns apart" {
  design = Design { rows: 2, columns: 3 }
  timeline = Timeline.new(Program.plan(design, Shape { rows: 2, depth: 2, columns: 2 }))
  expect timeline.summary().starts_with("10 cycles on a grid of 2x3\n")
  expect timeline.chart(0, 10) == """
    cycle  0
    0,0    ww##....ss
    0,1    ww>##...ss
    0,2    ww>>oo..ss
    1,0    ww>##...ss
    1,1    ww>>##..ss
    1,2    ww>>>oo.ss

    """
  expect timeline.film(3, 6) == """
    3    4    5
    ##>  .#o  ..o
    #>>  ##>  .#o

    """
  expect timeline.film(4, 4) == "" and timeline.chart(4, 4).lines().size == 7
}
