import ./row { Direction }
import ./typist { type_strip }

type Height = Int where 0 <= it <= 4
type Width = Int where 1 <= it <= 12

fn complaint(text: Str, role: Role) -> Text {
  _ = read(text, role) catch typo { return typo.message() }
  "accepted"
}

test "empty columns on both sides of a wrap are rings" {
  text = """
    # A sample with nine rings
     |
    ||
    ----

    --

        |
       ---
    """
  expect read(text, :sample) == Strip { first_number: 1, heights: [1, 2, 0, 0, 0, 0, 0, 1, 0] }
}

test "a master is dated by its first label" {
  text = """
    998 ---
         |

    1001 -- 1002
         |
         |
    """
  expect read(text, :master) == Strip { first_number: 998, heights: [0, 1, 0, 2, 0] }
}

test "a strip reads the same however it's wrapped" (
  first: Height,
  rest: List<Height>,
  first_number: i16,
  direction: Direction,
  width: Width,
) {
  heights = ([first] + rest).map(height => Size(height))
  role: Role = if first_number == 1 and direction == :up { :sample } else { :master }
  expect read(type_strip(heights, first_number, direction, width), role)
    == Strip { first_number, heights }
}

type Columns = List<(Height, Bool)> where 1 <= it.size <= 12
type Few = Int where 0 <= it <= 3

// A column is a height, and whether it's typed as a +.
data TypedRow { columns: Columns, indent: Few, has_first: Bool, has_last: Bool, extra_blanks: Few }

fn TypedRow.text(self, number: Int, direction: Direction) -> Text {
  left = " ".repeat(@indent) + if @has_first { "{number} " } else { "" }
  right = if @has_last { " {number + @columns.size - 1}" } else { "" }
  baseline = @columns.map(((_, is_plus)) => if is_plus { "+" } else { "-" }).join("")
  var lines: List<Text> = [left + baseline + right]
  for level in 1..=4 {
    strokes = @columns.map(((height, _)) => if height >= level { "|" } else { " " }).join("")
    if not strokes.is_blank() { lines.push(" ".repeat(left.size) + strokes.trim_end()) }
  }

  if direction == :up { lines.reverse() }
  lines.join("\n") + "\n".repeat(2 + @extra_blanks)
}

test "each row may have its own length, indent and labels" (
  first: TypedRow,
  rest: List<TypedRow>,
  label: i16,
  direction: Direction,
) {
  first_number: Int = if first.has_first { label } else { 1 }
  var text = "", heights = List<Size>()
  for typed in [first] + rest {
    text.add(typed.text(first_number + heights.size, direction))
    for (height, _) in typed.columns { heights.push(height) }
  }

  expect read(text, :sample) == Strip { first_number, heights }
}

test "a strip with a first label is a master too, unless it's typed just as a sample would be" (
  first: TypedRow,
  rest: List<TypedRow>,
  any_label: i16,
) {
  label: Int = each(any_label, -1, 0, 1, 2)
  direction = each(Direction.all)
  var text = "", number = label
  for typed in [TypedRow { ..first, has_first: true }] + rest {
    text.add(typed.text(number, direction))
    number += typed.columns.size
  }

  if label == 1 and direction == :up and text.contains("|") {
    expect complaint(text, :master).contains("looks like a sample")
  } else {
    expect read(text, :master) == read(text, :sample)
  }
}

test "line endings, trailing blanks and comments change nothing" {
  text = "\u{feff}\r\n |  \t\r\n  # inside a row\r\n--- \r\n \r\n\r\n|\r\n-"
  expect read(text, :sample).heights == [0, 1, 0, 1]
}

test "a comment that ends in a bare CR doesn't swallow the row after it" {
  expect complaint("# the pith\r |\r1 ---\n\n4 --\n", :sample)
    == "line 1: this line has a bare CR in it, so save the file with LF or CR LF line endings"
}

table Ending | text: Str {
  lf         | "\n"
  cr_lf      | "\r\n"
  cr         | "\r"
}

test "however its lines end, a strip reads the same, unless it's refused for a bare CR" (
  first: TypedRow,
  rest: List<TypedRow>,
  usual: Ending,
  changes: List<(u8, Ending)>,
) {
  var typed = "", rings = 0
  for each_row in [first] + rest {
    typed.add("# a row\n{each_row.text(1 + rings, :up)}")
    rings += each_row.columns.size
  }

  lines = typed.lines()
  var endings = List.filled(lines.size, usual)
  for (at, ending) in changes { endings[at % lines.size] = ending }

  var text = ""
  for at, line in lines { text.add("{line}{endings[at].text}") }
  strip = read(text, :sample) catch _ {
    expect endings.has(:cr)
    return
  }

  expect strip == read(typed, :sample)
}

expect read("-1 --- 1", :master).first_number == -1
expect read("0 ---\n\n3 -", :sample).first_number == 0

test "a label catches a column that was dropped or added" {
  expect complaint("1700 ----\n\n1705 -----", :master)
    == "line 3: the label says 1705, but counting the columns gives 1704"
  expect complaint("1700 ------ 1704", :master)
    == "line 1: the label says 1704, but counting the columns gives 1705"
  expect complaint("----\n\n6 --", :sample)
    == "line 3: the label says 6, but counting the columns gives 5"
}

test "rows can't point different ways" {
  expect complaint("|\n--\n\n--\n\n--\n |", :sample).starts_with("line 6: this row's strokes point")
  expect complaint("--\n|\n\n |\n--", :sample).starts_with("line 5: this row's strokes point")
}

expect complaint("---\n\n1703 ---", :master).starts_with("line 1: a master's first baseline needs")
expect complaint("", :sample).starts_with("line 1: there's no strip here")
expect complaint("# only a title\n\n", :master).starts_with("line 1: there's no strip here")

table Key | text: Str {
  stroke  | "|"
  dash    | "-"
  plus    | "+"
  space   | " "
  digit   | "1"
  newline | "\n"
  hash    | "#"
}

test "whatever is typed, it's refused or every stroke is counted" (keys: List<Key>) {
  text = keys.map(key => key.text).join("")
  strip = read(text, :sample) catch _ { return }
  strokes =
    text.lines().filter(line => not line.trim().starts_with("#")).sum(line => line.count("|"))
  expect strip.heights.sum() == strokes
}
