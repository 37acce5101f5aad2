// Reads one row of a typed strip: a baseline, and the strokes that stand on it or hang from it.
//
//        |
//        |   |
//   1700 +------ 1706
//
// The baseline alone says how many rings there are, since an editor may drop the trailing spaces
// that would show an empty column on any other line.
import ./typo { Typo }

pub data Line { number: Int, text: Text }

pub type Direction = up | down

pub data Row {
  line: Int,  // where its baseline is
  first_label: i32?,
  last_label: i32?,
  direction: Direction?,  // none if it has no strokes
  heights: List<Size>,    // one for each column, with 0 for an empty one
}

// `indent` is the number of characters to the left of its first column.
data Baseline { indent: Size, width: Size, first_label: i32?, last_label: i32? }

const space = ascii_set(" ")
const baseline_characters = ascii_set("-+")

pub fn read(lines: [Line]) -> Row {
  require not lines.is_empty()

  for line in lines { check_characters(line) }

  at = find_baseline(lines)
  line = lines[at].number
  baseline = read_baseline(lines[at])
  above = lines[..at].reversed()
  below = lines[at + 1..]
  if not above.is_empty() and not below.is_empty() {
    fail Typo { line, mistake: :strokes_on_both_sides }
  }

  Row {
    line,
    first_label: baseline.first_label,
    last_label: baseline.last_label,
    direction: if not above.is_empty() { :up } else if not below.is_empty() { :down } else { none },
    heights: measure_strokes(baseline, above + below),
  }
}

// After this, each character is one byte and one column.
fn check_characters(line: Line) {
  for at, character in line.text.char_list() {
    if character is ' ' | '|' | '-' | '+' | '0'..='9' { continue }
    fail Typo {
      line: line.number,
      column: at + 1,
      mistake: if character == '\t' { :tab } else { :stray_character(character) },
    }
  }
}

fn Line.is_baseline(self) -> Bool { @text.bytes.any(byte => byte != ' ' and byte != '|') }

fn Line.has_stroke(self, at: Int) -> Bool { @text.get(at) == '|' }

fn find_baseline(lines: [Line]) -> Size {
  require not lines.is_empty()

  at = lines.find_where(line => line.is_baseline())
    else fail Typo { line: lines[0].number, mistake: :no_baseline }
  if lines[at + 1..].first_where(line => line.is_baseline()) is some(second) {
    fail Typo { line: second.number, mistake: :second_baseline }
  }

  at
}

fn read_baseline(line: Line) -> Baseline {
  words = line.text.words().list()
  at = words.find_where(word => word.bytes.all(byte => baseline_characters.has(byte)))
    else fail Typo { line: line.number, mistake: :bad_baseline }
  before = words[..at]
  after = words[at + 1..]

  var indent = line.text.bytes.skip(0, space)
  for word in before { indent = line.text.bytes.skip(indent + word.size, space) }

  Baseline {
    indent,
    width: words[at].size,
    first_label: read_label(before, line.number),
    last_label: read_label(after, line.number),
  }
}

// Reads the words that are on one side of a baseline.
fn read_label(words: [Str], line: Int) -> i32? {
  word = try words.first()
  if words.size > 1 or not word.bytes.any(byte => byte.is_digit()) {
    fail Typo { line, mistake: :bad_baseline }
  }

  number = word.to_int() else fail Typo { line, mistake: :bad_label }
  label = i32.of(number) else fail Typo { line, mistake: :bad_label }
  label
}

// `layers` starts with the line that touches the baseline, and goes outward.
fn measure_strokes(baseline: Baseline, layers: [Line]) -> List<Size> {
  // Every column of the baseline is a ring, whether or not it has a stroke.
  claim if succeeds { result.size == baseline.width }
  claim if succeeds {
    every ring in 0..baseline.width {
      result[ring] == layers.count(layer => layer.has_stroke(baseline.indent + ring))
    }
  }

  check_strokes(baseline, layers)
  List.filled_by(
    baseline.width,
    ring => layers.count(layer => layer.has_stroke(baseline.indent + ring)),
  )
}

// A line that has slipped sideways would move marks to other years, so it's refused.
fn check_strokes(baseline: Baseline, layers: [Line]) {
  for depth, layer in layers {
    for at in 0..layer.text.size {
      if not layer.has_stroke(at) { continue }
      if not baseline.indent <= at < baseline.indent + baseline.width {
        fail Typo { line: layer.number, column: at + 1, mistake: :stroke_off_baseline }
      }

      if depth > 0 and not layers[depth - 1].has_stroke(at) {
        fail Typo { line: layer.number, column: at + 1, mistake: :floating_stroke }
      }
    }
  }
}
