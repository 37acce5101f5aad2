// Draws the sample standing over the master, with a column for each ring and each missing ring.
import ./placement { EditKind, Placement }
import ./strip { Strip }

pub const legend = """
  The sample is above, with its ring numbers, and the master is below, with its years.
  M missing ring   DD doubled ring   = the same year again   . outside the master
  """

// What one strip has in one column. Only a missing ring has no number.
data Cell { number: Int?, symbol: Char, height: Size = 0 }

data Column { sample: Cell, master: Cell }

// Draws every year from the sample's first ring to its last, in rows of `width` columns.
pub fn draw(sample: Strip, master: Strip, placement: Placement, width: Int) -> Text {
  require width > 0
  proved require placement.is_orderly(sample.heights.size)

  columns = line_up(sample, master, placement)
  margin = columns.map(column => max(label(column.sample).size, label(column.master).size)).max()
    else panic("a sample has at least one ring")

  var rows = List<Text>()
  for part in columns.chunks(width) {
    above = draw_hanging(part.map(column => column.sample), margin).reversed()
    below = draw_hanging(part.map(column => column.master), margin)
    rows.push((above + below).join("\n") + "\n")
  }

  rows.join("\n")
}

// Draws a master by itself, as it would be typed, in rows of `width` years.
pub fn draw_master(master: Strip, width: Int) -> Text {
  require width > 0

  cells = List.filled_by(master.heights.size, at => year_cell(master, master.first_number + at))
  margin = cells.map(cell => label(cell).size).max() else panic("a master has at least one year")
  cells.chunks(width).map(part => draw_hanging(part, margin).join("\n") + "\n").join("\n")
}

spec fn rings_drawn(columns: [Column]) -> Int {
  columns.count(column => column.sample.symbol != 'M')
}

spec fn years_drawn(columns: [Column]) -> Int {
  columns.count(column => column.master.symbol != '=')
}

// Each ring has its own number and height, and follows the one before it.
spec fn counts_rings(columns: [Column], sample: Strip) -> Bool {
  every at, column in columns {
    ring = rings_drawn(columns[..at])
    if column.sample.symbol != 'M' {
      column.sample.number == sample.first_number + ring
        and sample.heights.get(ring) == column.sample.height
    }
  }
}

// Each year follows the one before it, unless it's marked as the same year again.
spec fn counts_years(columns: [Column], first_year: Int) -> Bool {
  every at, column in columns {
    column.master.number == first_year + years_drawn(columns[..at + 1]) - 1
  }
}

spec fn Column.has_edit(self, placement: Placement, kind: EditKind) -> Bool {
  any change in placement.edits { @master.number == change.year and change.kind == kind }
}

fn line_up(sample: Strip, master: Strip, placement: Placement) -> List<Column> {
  spec ring_count = sample.heights.size
  claim counts_rings(result, sample) and rings_drawn(result) == ring_count
  claim counts_years(result, placement.first_year)
  claim if placement.is_orderly(ring_count) {
    result.last()?.master.number == placement.end(ring_count)
  }

  // Each year has the master's mark for it, once.
  claim every column in result {
    column.master.number is some(year)
      and if column.master.symbol != '=' {
        column.master.height == (master.heights.get(year - master.first_number) else 0)
      }
  }

  // The columns that are marked as missing or doubled are just those of the placement's edits.
  claim if placement.is_orderly(ring_count) {
    every column in result {
      (column.sample.symbol == 'M') == column.has_edit(placement, :missing)
        and (column.sample.symbol == 'D') == column.has_edit(placement, :doubled)
    }
  }

  var columns = List<Column>()
  slots = placement.slots(sample.heights.size)
  for at, slot in slots {
    invariant rings_drawn(columns) == slots[..at].sum(before => before.rings)
    invariant years_drawn(columns) == at

    year = year_cell(master, slot.year)
    match slot.rings {
      0 => columns.push(Column { sample: Cell { number: none, symbol: 'M' }, master: year })
      1 => columns.push(Column { sample: ring_cell(sample, slot.first_ring), master: year })
      else => {
        first = Cell { ..ring_cell(sample, slot.first_ring), symbol: 'D' }
        second = Cell { ..ring_cell(sample, slot.first_ring + 1), symbol: 'D' }
        columns.push(Column { sample: first, master: year })
        columns.push(Column { sample: second, master: Cell { number: slot.year, symbol: '=' } })
      }
    }
  }

  columns
}

fn ring_cell(sample: Strip, at: Size) -> Cell {
  plain_cell(sample.first_number + at, sample.heights[at])
}

fn year_cell(master: Strip, year: Int) -> Cell {
  height = master.heights.get(year - master.first_number)
    else return Cell { number: year, symbol: '.' }
  plain_cell(year, height)
}

fn plain_cell(number: Int, height: Size) -> Cell {
  Cell { number, symbol: if number % 10 == 0 { '+' } else { '-' }, height }
}

fn label(cell: Cell?) -> Text {
  if cell?.number is some(number) { "{number}" } else { "" }
}

// Returns the baseline, between the first and last numbers that it has, and then its strokes.
fn draw_hanging(cells: [Cell], margin: Size) -> List<Text> {
  numbered = cells.filter(cell => cell.number is not none)
  symbols = cells.map(cell => "{cell.symbol}").join("")
  var lines: List<Text> = [
    "{label(numbered.first()).pad_start(margin)} {symbols} {label(numbered.last())}",
  ]

  tallest = cells.map(cell => cell.height).max() else panic("a row has at least one column")
  for level in 1..=tallest {
    strokes = cells.map(cell => if cell.height >= level { "|" } else { " " }).join("")
    lines.push(" ".repeat(margin + 1) + strokes)
  }

  lines.map(line => "{line.trim_end()}")
}
