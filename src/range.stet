// A run of a sample's rings, which is named after its file, as in core.txt:81..134.
import ./strip { Strip }

// Both rings are included. A number is none if it's too large to be any ring's.
pub data Range { first: Int?, last: Int? }

// Splits an argument into a file's name and the range that follows it, if there is one.
pub fn split(argument: Str) -> (Str, Range?) {
  if argument.cut_last(':') is (name, some(ending))
      and ending.cut_text("..") is (first, some(last))
      and is_whole_number(first)
      and is_whole_number(last) {
    return (name, Range { first: first.to_int(), last: last.to_int() })
  }

  (argument, none)
}

fn is_whole_number(text: Str) -> Bool {
  digits = text.trim_prefix("-")
  not digits.is_empty() and digits.bytes.all(byte => byte.is_digit())
}

pub type Misfit = backward | no_such_ring

// Whether a piece has every ring of the range, under its own number, and no other.
pub spec fn Range.gives(self, whole: Strip, piece: Strip) -> Bool {
  @first == piece.first_number
    and @last == piece.first_number + piece.heights.size - 1
    and every at, height in piece.heights {
      whole.heights.get(piece.first_number + at - whole.first_number) == height
    }
}

pub fn Range.cut(self, whole: Strip) -> Strip {
  claim if succeeds { @gives(whole, result) }

  // A range is accepted exactly when it runs forward over rings that the strip has.
  claim succeeds
    == (@first is some(from)
      and @last is some(to)
      and whole.first_number <= from <= to < whole.first_number + whole.heights.size)

  first = @first else fail Misfit.no_such_ring
  last = @last else fail Misfit.no_such_ring
  if first > last { fail Misfit.backward }
  if first < whole.first_number or last > whole.last_number() { fail Misfit.no_such_ring }

  heights = whole.heights[first - whole.first_number..last - whole.first_number + 1]
  Strip { first_number: first, heights }
}

pub fn Misfit.message(self, whole: Strip) -> Text {
  problem = match self {
    :backward => "the range runs backward"
    :no_such_ring => "the range names a ring that isn't there"
  }

  "{problem} (the first ring is {whole.first_number}, and the last is {whole.last_number()})"
}
