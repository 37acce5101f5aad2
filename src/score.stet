// What one year adds to a match, or takes from it.

const average_strength = 10

// What a missing or doubled ring costs. It's what two matched marks of average strength earn.
pub const edit_penalty = 60

// The marks only rule a reading out if another leads it by this much. It's well below the cost of
// an edit, or any date would tie with itself plus a needless edit near one end.
pub const min_lead = 20

// Scales a strip's heights so that its average mark has a strength of about 10. Two people can then
// type their strips at different scales, and one very tall stroke doesn't flatten all the others.
pub fn strengths(heights: [Size]) -> List<Size> {
  claim result.size == heights.size

  // No mark is lost or made up, and a taller one is never the weaker.
  claim every at in 0..heights.size { (result[at] == 0) == (heights[at] == 0) }
  claim every a in 0..heights.size {
    every b in 0..heights.size {
      if heights[a] <= heights[b] { result[a] <= result[b] }
    }
  }

  marks = heights.count(height => height > 0)
  total = heights.sum()
  heights.map(height => {
    if height == 0 { Size(0) } else { Size((average_strength * marks * height).ceil_div(total)) }
  })
}

// The table of points in README.md.
pub spec fn stated_points(sample: Int, master: Int) -> Int {
  if sample == 0 or master == 0 { -sample - master } else { 3 * min(sample, master) }
}

// Two marks that meet earn three times the weaker one. A mark that faces an empty column loses its
// own strength. Two empty columns earn nothing, since most years are empty wherever a strip lies.
pub fn points(sample: Size, master: Size) -> Int {
  claim result == stated_points(sample, master)
  claim (result > 0) == (sample > 0 and master > 0)
  claim (result < 0) == ((sample > 0) != (master > 0))

  weaker = min(sample, master)
  if weaker > 0 { 3 * weaker } else { -max(sample, master) }
}

pub proof fn strong_marks_weigh_most(weak: Size, strong: Size, other: Size) {
  require 0 < weak < strong

  // A stronger pair earns more, and making just one of a pair stronger never earns less.
  claim points(strong, strong) > points(weak, weak)
  claim if other > 0 { points(strong, other) >= points(weak, other) }
  claim if other > 0 { points(other, strong) >= points(other, weak) }

  // A stronger mark loses more when it's left alone.
  claim points(strong, 0) < points(weak, 0) and points(0, strong) < points(0, weak)
}

expect strengths([0, 1, 2, 3, 0]) == [0, 5, 10, 15, 0]
expect strengths([0, 0]) == [0, 0]

expect points(10, 15) == 30
expect points(0, 15) == -15
expect points(0, 0) == 0

test "the scale at which a strip is typed doesn't matter" (heights: List<u8>) {
  scale = each(2, 7)
  expect strengths(heights.map(height => Size(height) * scale))
    == strengths(heights.map(height => Size(height)))
}
