import random
import ./fixtures { FewEdits, damage, usual }
import ./placement { Edit }
import ./reader
import ./report
import ./strip { Strip }
import ./verdict { Settings }

// The master starts in the year 0.
fn break_in(
  sample: List<Size>,
  master: List<Size>,
  first_year: Int,
  edits: List<Edit> = [],
) -> Slide? {
  possible_break(Pair { sample, master, master_start: 0 }, Placement { first_year, edits })
}

fn slid(side: Side, rings: Size, shift: Int, gain: Int) -> Slide {
  Slide { segment: Segment { side, rings }, shift, gain }
}

test "a break has to gain 100" {
  expect break_in([0, 25], [0, 0, 0, 25], 0) == slid(:newer, 1, 2, 100)
  expect break_in([0, 27], [0, 0, 0, 24], 0) is none
}

test "a break opens a gap of 2 to 10 years" {
  shift = each(-12..13)
  var master = List.filled(27, Size(0))
  master[13 + shift] = 25
  expect (break_in([0, 25], master, 12) == slid(:newer, 1, shift, 100)) == (2 <= shift <= 10)
  expect (break_in([25, 0], master, 13) == slid(:older, 1, shift, 100)) == (-10 <= shift <= -2)
}

test "equal gains go to the fewest years, then the fewest rings, then the older segment" {
  expect break_in([25, 25], [25, 0, 0, 0, 0, 0, 25], 3) == slid(:newer, 1, 2, 100)
  expect break_in([0, 25, 25], [0, 25, 0, 0, 0, 0, 25, 0], 2) == slid(:newer, 1, 2, 100)
  expect break_in([25, 25], [25, 0, 0, 0, 0, 25], 2) == slid(:older, 1, -2, 100)
}

test "a ring scores nothing outside the master, and a doubled pair nothing anywhere" {
  expect break_in([0, 100], [0, 0], 0) == slid(:newer, 1, 2, 100)
  expect break_in([25, 0], [25], 2) is none
  expect break_in([0, 40, 40, 0], [0, 0, 0, 40], 0, [Edit { year: 1, kind: :doubled }]) is none
}

test "a sample of one ring can't be cut" { expect break_in([100], [100, 0, 0, 0, 100], 2) is none }

test "an end is loose if it could move a year either way for a loss of under 20" {
  // A ring with no mark loses the strength of a mark that it's moved onto.
  for (before, after, is_named) in [(19, 20, true), (20, 19, true), (20, 20, false)] {
    older = Pair { sample: [0, 90], master: [Size(before), 0, Size(after)], master_start: 0 }
    expect loose_end(older, Placement { first_year: 1 }, :older)
      == if is_named { Segment { side: :older, rings: 1 } } else { none }

    newer = Pair { ..older, sample: [90, 0] }
    expect loose_end(newer, Placement { first_year: 0 }, :newer)
      == if is_named { Segment { side: :newer, rings: 1 } } else { none }
  }
}

test "the longest loose segment is named, and may be all but one ring" {
  blank = Pair { sample: [0, 0, 0, 0], master: [0, 0, 0, 0], master_start: 0 }
  side = each(Side.all)
  expect loose_end(blank, Placement { first_year: 0 }, side) == Segment { side, rings: 3 }
}

// The model adds up every slide afresh, from the printed drawing. `first` and `last` are ring
// numbers.
data Tried { is_older: Bool, first: Int, last: Int, shift: Int, gain: Int }

// Returns a report's verdict, and every slide of its best candidate by up to 10 years.
fn read_report(sample: Strip, master: Strip, max_edits: FewEdits) -> (List<Text>, List<Tried>) {
  settings = Settings { ..usual, max_edits, top: 1 }
  parts = report.crossdate(sample, master, settings).text.split_text("\nCandidate ").list()
  (heading, some(drawn)) = parts[1].cut_text("\n\n") else panic("no drawing")
  first_year = heading.words().list()[1].to_int() else panic("no first year")
  rings =
    reader.read_drawing(drawn, sample.first_number, first_year).filter(seen => seen.above != 'M')

  ring_strengths = score.strengths(sample.heights)
  year_strengths = score.strengths(master.heights)
  var tried = List<Tried>()
  for cut in 1..rings.size {
    for is_older in [true, false] {
      segment = if is_older { rings[..cut] } else { rings[cut..] }
      for shift in -10..=10 {
        var gain = 0
        for seen in segment {
          if seen.above == 'D' { continue }
          strength = ring_strengths[seen.ring - sample.first_number]
          at = seen.year - master.first_number
          if year_strengths.get(at + shift) is some(new) { gain += score.points(strength, new) }
          if year_strengths.get(at) is some(held) { gain -= score.points(strength, held) }
        }

        (first, last) = (segment[0].ring, segment[segment.size - 1].ring)
        tried.push(Tried { is_older, first, last, shift, gain })
      }
    }
  }

  (parts[0].cut_text("\n\n").0.lines().map(line => "{line}"), tried)
}

fn Tried.rings(self) -> Text {
  if @first == @last { "ring {@first}" } else { "rings {@first} to {@last}" }
}

fn break_line(tried: [Tried]) -> Text? {
  gaps = tried.filter(
    one => one.gain >= 100 and if one.is_older { one.shift <= -2 } else { one.shift >= 2 }
  )
  best =
    try gaps.min_by(one => (-one.gain, one.shift.abs(), one.last - one.first, not one.is_older))
  moved = "{best.shift.abs()} years {if best.is_older { "earlier" } else { "later" }}"
  "Possible break: {best.rings()} would gain {best.gain} points {moved}. Date the pieces separately."
}

// Cuts a core of about 60 rings, which may overhang the master. It loses a run of up to 12 rings
// anywhere, and may have a ring or two dropped or added. With strokes of one height, slides often
// tie.
fn cut_core(seed: u16, first_ring: Int, first_year: Int) -> (Strip, Strip) {
  var rng = random.new(seed)
  tallest = 1 + rng.below(4)
  years = List.filled_by(120, _ => Size(if rng.below(3) == 0 { 1 + rng.below(tallest) } else { 0 }))
  start = rng.below(55)
  var rings = copy years[start..start + 65]
  lost = rng.below(13)
  gap = rng.below(rings.size - lost + 1)
  rings.remove_range(gap, gap + lost)
  for _ in 0..rng.below(3) { damage(edit rings, edit rng) }

  (
    Strip { first_number: first_ring, heights: rings },
    Strip { first_number: first_year, heights: copy years[10..110] },
  )
}

test "a core is undated whenever a segment gains 100 across a gap, and the best slide is named" (
  seed: u16,
  first_ring: i8,
  first_year: i16,
  max_edits: FewEdits,
) {
  set_time_limit(120s)
  (sample, master) = cut_core(seed, first_ring, first_year)
  (lines, tried) = read_report(sample, master, max_edits)
  named = lines.count(line => line.starts_with("Possible break"))
  match break_line(tried) {
    some(reason) => expect lines[0] == "Undated." and lines.last() == reason and named == 1
    none => expect named == 0
  }
}

fn loose_line(tried: [Tried], is_older: Bool) -> Text? {
  loose = tried.filter(one => one.is_older == is_older and one.shift.abs() == 1 and one.gain >= -19)
  longest = try loose.max_by(one => one.last - one.first)
  end = if is_older { "first" } else { "last" }
  "The marks don't pin down {longest.rings()}, so the {end} year could be off."
}

test "a date ends by naming every ring that a slide of one year could move for a loss of under 20" (
  seed: u16,
  first_ring: i8,
  first_year: i16,
  max_edits: FewEdits,
) {
  set_time_limit(120s)
  (sample, master) = cut_core(seed, first_ring, first_year)
  (lines, tried) = read_report(sample, master, max_edits)
  warnings = [true, false].filter_map(is_older => loose_line(tried, is_older))
  expected = if lines[0] == "Undated." { [] } else { warnings }
  expect lines.filter(line => line.contains("pin down")) == expected
  expect lines.last_items(expected.size) == expected
}
