// Reads a typed strip, which may wrap over several rows with blank lines between them.
import ./row { Line, Row }
import ./typo { Typo }

pub type Role = sample | master

pub data Strip {
  first_number: Int,    // a master's first year, or the number of a sample's first ring
  heights: List<Size>,  // one for each ring from the oldest, with 0 for an empty column
}

pub fn Strip.last_number(self) -> Int { @first_number + @heights.size - 1 }

pub fn read(text: Str, role: Role) -> Strip {
  rows = read_rows(text)
  first = rows.first() else fail Typo { line: 1, mistake: :no_rings }
  if role == :master and first.first_label is none {
    fail Typo { line: first.line, mistake: :no_first_year }
  }

  check_directions(rows)
  strip = join(rows, first.first_label else 1)

  // Its ring numbers would pass for years.
  if role == :master and strip.first_number == 1 and rows.any(one => one.direction == :up) {
    fail Typo { line: first.line, mistake: :looks_like_a_sample }
  }

  strip
}

fn read_rows(text: Str) -> List<Row> {
  var lines = List<Line>()
  for at, line in text.lines() {
    // An editor may show two lines here, and a comment on the first would swallow the second.
    if line.trim().has('\r') { fail Typo { line: at + 1, mistake: :bare_cr } }
    if not is_comment(line) { lines.push(Line { number: at + 1, text: line.trim_end() }) }
  }

  var rows = List<Row>()
  for paragraph in lines.split_where(line => line.text.is_empty()) {
    if not paragraph.is_empty() { rows.push(row.read(paragraph)) }
  }

  rows
}

fn is_comment(line: Str) -> Bool { line.trim_start().starts_with("#") }

// A blank line on the wrong side of some strokes would hand them to the next row's years.
fn check_directions(rows: [Row]) {
  marked = rows.filter(each_row => each_row.direction is not none)
  if marked.first_where(other => other.direction != marked[0].direction) is some(turned) {
    fail Typo { line: turned.line, mistake: :turned_over }
  }
}

spec fn rings_in(rows: [Row]) -> Int { rows.sum(each_row => each_row.heights.size) }

spec fn has_true_labels(labeled: Row, start: Int) -> Bool {
  (labeled.first_label is not some(first) or first == start)
    and (labeled.last_label is not some(last) or last == start + labeled.heights.size - 1)
}

fn join(rows: [Row], first_number: i32) -> Strip {
  // Wrapping never adds, loses or moves a ring.
  claim if succeeds {
    result.heights == rows.flat_map(each_row => each_row.heights)
  }

  claim if succeeds { result.first_number == first_number }

  // The rows are accepted exactly when every label agrees with the count of the columns.
  claim succeeds == every at in 0..rows.size {
    has_true_labels(rows[at], first_number + rings_in(rows[..at]))
  }

  var heights = List<Size>()
  for at, next in rows {
    invariant heights.size == rings_in(rows[..at])

    check_label(next.first_label, first_number + heights.size, next.line)
    heights.extend(next.heights)
    check_label(next.last_label, first_number + heights.size - 1, next.line)
  }

  Strip { first_number, heights }
}

fn check_label(label: i32?, counted: Int, line: Int) {
  if label is some(typed) and typed != counted {
    fail Typo { line, mistake: :wrong_label(typed, counted) }
  }
}
