// Draws the sample standing over the master, with a column for each ring and each missing ring.
import ./placement { Placement }
import ./strip { Strip }

pub const legend = """
  The sample is above, with its ring numbers, and the master is below, with its years.
  M missing ring   DD doubled ring   = the same year again   . outside the master
  """

// What one strip has in one column. Only a missing ring has no number.
data Cell { number: Int?, symbol: Char, height: Size = 0 }

data Column { sample: Cell, master: Cell }

// Draws every year from the sample's first ring to its last, in rows of `width` columns.
pub fn draw(sample: Strip, master: Strip, placement: Placement, width: Int) -> Text {
  require width > 0

  columns = line_up(sample, master, placement)
  margin = columns.map(column => max(label(column.sample).size, label(column.master).size)).max()
    else panic("a sample has at least one ring")

  var rows = List<Text>()
  for part in columns.chunks(width) {
    above = draw_hanging(part.map(column => column.sample), margin).reversed()
    below = draw_hanging(part.map(column => column.master), margin)
    rows.push((above + below).join("\n") + "\n")
  }

  rows.join("\n")
}

fn line_up(sample: Strip, master: Strip, placement: Placement) -> List<Column> {
  var columns = List<Column>()
  for slot in placement.slots(sample.heights.size) {
    year = year_cell(master, slot.year)
    match slot.rings {
      0 => columns.push(Column { sample: Cell { number: none, symbol: 'M' }, master: year })
      1 => columns.push(Column { sample: ring_cell(sample, slot.first_ring), master: year })
      else => {
        first = Cell { ..ring_cell(sample, slot.first_ring), symbol: 'D' }
        second = Cell { ..ring_cell(sample, slot.first_ring + 1), symbol: 'D' }
        columns.push(Column { sample: first, master: year })
        columns.push(Column { sample: second, master: Cell { number: slot.year, symbol: '=' } })
      }
    }
  }

  columns
}

fn ring_cell(sample: Strip, at: Size) -> Cell {
  plain_cell(sample.first_number + at, sample.heights[at])
}

fn year_cell(master: Strip, year: Int) -> Cell {
  height = master.heights.get(year - master.first_number)
    else return Cell { number: year, symbol: '.' }
  plain_cell(year, height)
}

fn plain_cell(number: Int, height: Size) -> Cell {
  Cell { number, symbol: if number % 10 == 0 { '+' } else { '-' }, height }
}

fn label(cell: Cell?) -> Text {
  if cell?.number is some(number) { "{number}" } else { "" }
}

// Returns the baseline, between the first and last numbers that it has, and then its strokes.
fn draw_hanging(cells: [Cell], margin: Size) -> List<Text> {
  numbered = cells.filter(cell => cell.number is not none)
  symbols = cells.map(cell => "{cell.symbol}").join("")
  var lines: List<Text> = [
    "{label(numbered.first()).pad_start(margin)} {symbols} {label(numbered.last())}",
  ]

  tallest = cells.map(cell => cell.height).max() else panic("a row has at least one column")
  for level in 1..=tallest {
    strokes = cells.map(cell => if cell.height >= level { "|" } else { " " }).join("")
    lines.push(" ".repeat(margin + 1) + strokes)
  }

  lines.map(line => "{line.trim_end()}")
}
