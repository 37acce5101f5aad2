fn typed(lines: [Str]) -> Row {
  read(List.filled_by(lines.size, at => Line { number: at + 1, text: lines[at] }))
}

fn complaint(lines: [Str]) -> Text {
  _ = typed(lines) catch typo { return typo.message() }
  "accepted"
}

test "upright strokes are measured from the baseline" {
  row = typed([
    "    |",
    " |  |",
    " || |",
    "-------",
  ])
  expect row.heights == [0, 2, 1, 0, 3, 0, 0]
  expect row.direction == :up
}

test "hanging strokes are measured the same way" {
  row = typed([
    "1700 +------ 1706",
    "      || |",
    "      |  |",
    "         |",
  ])
  expect row.heights == [0, 2, 1, 0, 3, 0, 0]
  expect row.direction == :down
  expect row.first_label == 1700 and row.last_label == 1706
}

test "a bare baseline is a row of empty rings" {
  row = typed(["  --+-"])
  expect row.heights == [0, 0, 0, 0]
  expect row.direction is none and row.first_label is none and row.last_label is none
}

test "a minus sign in a label isn't a ring" {
  row = typed([" -12  --- -10", "      |"])
  expect row.heights == [1, 0, 0]
  expect row.first_label == -12 and row.last_label == -10
}

test "a stroke that has slipped is refused" {
  expect complaint(["   |", "---"])
    == "line 1, column 4: this stroke is beyond the end of its baseline"
  expect complaint(["17 ---", "  |"])
    == "line 2, column 3: this stroke is beyond the end of its baseline"
  expect complaint([" |", "|", "---"]) == "line 1, column 2: this stroke doesn't reach its baseline"
  expect complaint(["---", "|", " |"]) == "line 3, column 2: this stroke doesn't reach its baseline"
  expect complaint(["---", "||", "|", "||"])
    == "line 4, column 2: this stroke doesn't reach its baseline"
}

test "a character whose column is in doubt is refused" {
  expect complaint(["\t|", "---"]) == "line 1, column 1: a tab has no fixed width, so use spaces"
  expect complaint([" l", "---"]).starts_with("line 1, column 2: 'l' is neither")
  expect complaint(["\u{a0}|", "---"]).starts_with("line 1, column 1: U+00A0 is neither")
}

test "a row has one baseline, with strokes on one side" {
  expect complaint(["|", "|"]).starts_with("line 1: this row has no baseline")
  expect complaint(["|", "--", "|", "--"]).starts_with("line 4: this row already has a baseline")
  expect complaint(["|", "--", "|"]) == "line 2: this baseline has strokes both above and below it"
}

test "a broken baseline is refused" {
  baseline = each("-- --", "--|--", "1700-----", "1700", "1 2 ---", "--- 3 ---", "| ---")
  expect complaint([baseline]).starts_with("line 1: expected one unbroken baseline")
}

test "a label has to be a year" {
  baseline = each("17-00 ---", "--- 2147483648", "99999999999999999999 ---")
  expect complaint([baseline]).starts_with("line 1: a label has to be a whole number")
}
