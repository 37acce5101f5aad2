// Types strips as a person would, for the tests to read.
import ./row { Direction }

pub fn type_strip(heights: [Size], first_number: Int, direction: Direction, width: Int) -> Text {
  var rows = List<Text>(), number = first_number
  for part in heights.chunks(width) {
    label = "{number} "
    var lines: List<Text> = ["{label}{"-".repeat(part.size)} {number + part.size - 1}"]
    for level in 1..=(part.max() else 0) {
      strokes = part.map(height => if height >= level { "|" } else { " " }).join("")
      lines.push(" ".repeat(label.size) + strokes.trim_end())
    }

    if direction == :up { lines.reverse() }
    rows.push(lines.join("\n"))
    number += part.size
  }

  rows.join("\n\n")
}
