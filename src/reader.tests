// Reads a drawing back as a person would, and shares no code with what draws it.

// `above` and `below` are the symbols on the two baselines. A missing ring has the number of the
// ring before it.
pub data Seen { ring: Int, above: Char, ring_height: Int, year: Int, below: Char, year_height: Int }

// Numbers the columns by counting them, and expects every row's labels to agree with that count.
pub fn read_drawing(drawn: Str, first_ring: Int, first_year: Int) -> List<Seen> {
  var columns = List<Seen>(), ring = first_ring - 1, year = first_year - 1
  for block in drawn.split_text("\n\n") {
    lines = block.lines()
    at = lines.find_where(line => line.trim_chars(ascii_set(" |")) != "") else panic("no baseline")
    [first_label, symbols, _] = lines[at + 1].words().list() else panic("no years")
    left = lines[at + 1].bytes.skip(0, " ") + first_label.size + 1

    var row = List<Seen>()
    for x in left..left + symbols.size {
      if lines[at][x] != 'M' { ring += 1 }
      if lines[at + 1][x] != '=' { year += 1 }
      row.push(Seen {
        ring,
        above: Char(lines[at][x]),
        ring_height: lines[..at].count(line => line.get(x) == '|'),
        year,
        below: Char(lines[at + 1][x]),
        year_height: lines[at + 2..].count(line => line.get(x) == '|'),
      })
    }

    rings = row.filter(seen => seen.above != 'M').map(seen => seen.ring)
    expect labels(lines[at], left, row.size) == (rings.first(), rings.last())
    expect labels(lines[at + 1], left, row.size) == (row.first()?.year, row.last()?.year)
    columns.append(row)
  }

  columns
}

fn labels(baseline: Str, left: Int, width: Int) -> (Int?, Int?) {
  (baseline[..left].trim().to_int(), baseline[left + width..].trim().to_int())
}
