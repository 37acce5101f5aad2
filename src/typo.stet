// The mistakes for which a typed strip is refused.

pub type Mistake =
  | tab
  | bare_cr
  | stray_character(Char)
  | bad_baseline
  | bad_label
  | no_baseline
  | second_baseline
  | strokes_on_both_sides
  | stroke_off_baseline
  | floating_stroke
  | turned_over
  | no_first_year
  | looks_like_a_sample
  | wrong_label(label: Int, counted: Int)
  | no_rings

// Lines and columns count from 1, as in an editor.
pub data Typo { line: Int, column: Int? = none, mistake: Mistake }

pub fn Typo.message(self) -> Text {
  place = if @column is some(column) { "line {@line}, column {column}" } else { "line {@line}" }
  "{place}: {@mistake.message()}"
}

fn Mistake.message(self) -> Text {
  match self {
    :tab => "a tab has no fixed width, so use spaces"
    :bare_cr => "this line has a bare CR in it, so save the file with LF or CR LF line endings"
    :stray_character(character) =>
      "{quoted(character)} is neither a stroke (|) nor a part of a baseline (- or +)"
    :bad_baseline => "expected one unbroken baseline, such as ----- or 1700 ----- 1704"
    :bad_label => "a label has to be a whole number, of a size that a year could have"
    :no_baseline => "this row has no baseline (a blank line ends a row)"
    :second_baseline => "this row already has a baseline (put a blank line between rows)"
    :strokes_on_both_sides => "this baseline has strokes both above and below it"
    :stroke_off_baseline => "this stroke is beyond the end of its baseline"
    :floating_stroke => "this stroke doesn't reach its baseline"
    :turned_over => "this row's strokes point the other way from those of the rows before it"
    :no_first_year => "a master's first baseline needs its first year, as in 1700 -----"
    :looks_like_a_sample => {
      signs = "its strokes stand and its first number is 1"
      "this looks like a sample, since {signs} (hanging strokes would make it a master)"
    }
    :wrong_label(label, counted) =>
      "the label says {label}, but counting the columns gives {counted}"
    :no_rings => "there's no strip here (it needs a baseline, with one - for each ring)"
  }
}

// Anything outside ASCII may be invisible, or look just like a space, a dash or a bar.
fn quoted(character: Char) -> Text {
  if character is '!'..='~' { "'{character}'" } else { "U+{Int(character).hex(4).upper_ascii()}" }
}
