// Cuts a placed sample in two, and asks how one segment would fit if it were moved by itself.
import ./placement { Pair, Placement, is_edited, rings_before }
import ./score

// What a segment has to gain across a gap for the sample to be undated.
const min_break_gain = 100

// The gaps that are tried, in years.
const gaps: List<Int> = [2, 3, 4, 5, 6, 7, 8, 9, 10]

pub type Side = older | newer

// One side of a cut: so many rings, counted from one end of the sample.
pub data Segment { side: Side, rings: Size }

// `shift` is in years, and is negative for earlier.
pub data Slide { segment: Segment, shift: Int, gain: Int }

// Whether a cut between two neighboring rings leaves this segment.
pub spec fn Segment.is_cut_from(self, pair: Pair) -> Bool { 0 < @rings < pair.sample.size }

// The year that a ring has to itself. The rings of a doubled pair have none.
spec fn own_year(placement: Placement, ring_count: Int, ring: Int) -> Int? {
  own_year_before(placement, ring, placement.end(ring_count) + 1)
}

spec fn own_year_before(placement: Placement, ring: Int, stop: Int) -> Int? {
  range_list(placement.first_year, stop).last_where(year => {
    not is_edited(placement.edits, year)
      and rings_before(placement.first_year, placement.edits, year) == ring
  })
}

spec fn stated_points_at(pair: Pair, ring: Int, year: Int) -> Int {
  strength = pair.master.get(year - pair.master_start) else return 0
  score.stated_points(pair.sample.get(ring) else 0, strength)
}

spec fn stated_ring_gain(pair: Pair, placement: Placement, ring: Int, shift: Int) -> Int {
  year = own_year(placement, pair.sample.size, ring) else return 0
  stated_points_at(pair, ring, year + shift) - stated_points_at(pair, ring, year)
}

// A slide's gain, as README.md defines it.
pub spec fn stated_gain(pair: Pair, placement: Placement, segment: Segment, shift: Int) -> Int {
  range_list(0, segment.rings).sum(from_end => {
    ring = if segment.side == :older { from_end } else { pair.sample.size - 1 - from_end }
    stated_ring_gain(pair, placement, ring, shift)
  })
}

// Whether moving the segment opens a gap of 2 to 10 years between it and the other one.
spec fn opens_gap(pair: Pair, segment: Segment, shift: Int) -> Bool {
  segment.is_cut_from(pair)
    and if segment.side == :older { -10 <= shift <= -2 } else { 2 <= shift <= 10 }
}

// Whether no segment would gain 100 points across such a gap.
pub spec fn is_unbroken(pair: Pair, placement: Placement) -> Bool {
  every segment: Segment {
    every shift in -10..11 {
      if opens_gap(pair, segment, shift) { stated_gain(pair, placement, segment, shift) < 100 }
    }
  }
}

// The order in README.md: the greatest gain, the fewest years, the fewest rings, the older segment.
spec fn Slide.comes_first(self, segment: Segment, shift: Int, gain: Int) -> Bool {
  if @gain != gain { return @gain > gain }
  if @shift != shift and @shift != -shift { return max(@shift, -@shift) < max(shift, -shift) }
  if @segment.rings != segment.rings { return @segment.rings < segment.rings }
  @segment.side == :older or segment.side == :newer
}

// Returns the slide that best suggests that a run of rings was lost, if any gains enough.
pub fn possible_break(pair: Pair, placement: Placement) -> Slide? {
  proved require placement.is_orderly(pair.sample.size)

  claim (result is none) == is_unbroken(pair, placement)
  claim if result is some(named) {
    opens_gap(pair, named.segment, named.shift)
      and named.gain == stated_gain(pair, placement, named.segment, named.shift)
  }

  claim every segment: Segment {
    every shift in -10..11 {
      if result is some(named) and opens_gap(pair, segment, shift) {
        named.comes_first(segment, shift, stated_gain(pair, placement, segment, shift))
      }
    }
  }

  older = slides(pair, placement, :older, gaps.map(gap => -gap), min_break_gain)
  newer = slides(pair, placement, :newer, gaps, min_break_gain)
  (older + newer).min_by(slide => {
    (-slide.gain, slide.shift.abs(), slide.segment.rings, slide.segment.side == :newer)
  })
}

// Whether a slide of one year could move the segment for a loss of under 20 points.
pub spec fn is_loose(pair: Pair, placement: Placement, segment: Segment) -> Bool {
  segment.is_cut_from(pair)
    and (stated_gain(pair, placement, segment, -1) > -20
      or stated_gain(pair, placement, segment, 1) > -20)
}

// Returns the longest segment on one side that the marks don't pin down.
pub fn loose_end(pair: Pair, placement: Placement, side: Side) -> Segment? {
  proved require placement.is_orderly(pair.sample.size)

  claim if result is some(longest) { longest.side == side and is_loose(pair, placement, longest) }
  claim every segment: Segment {
    if segment.side == side and is_loose(pair, placement, segment) {
      result is some(longest) and longest.rings >= segment.rings
    }
  }

  // These are the slides that lose less than `min_lead`.
  loose = slides(pair, placement, side, [-1, 1], min_gain: 1 - score.min_lead)
  loose.max_by(slide => slide.segment.rings)?.segment
}

// Tries each segment on one side with each shift, and keeps the slides that gain at least
// `min_gain`.
fn slides(
  pair: Pair,
  placement: Placement,
  side: Side,
  shifts: [Int],
  min_gain: Int,
) -> List<Slide> {
  proved require placement.is_orderly(pair.sample.size)

  claim every slide in result {
    slide.segment.side == side
      and slide.segment.is_cut_from(pair)
      and shifts.has(slide.shift)
      and slide.gain == stated_gain(pair, placement, slide.segment, slide.shift)
      and slide.gain >= min_gain
  }

  claim every segment: Segment {
    every shift in shifts {
      if segment.side == side
          and segment.is_cut_from(pair)
          and stated_gain(pair, placement, segment, shift) >= min_gain {
        any slide in result { slide.segment == segment and slide.shift == shift }
      }
    }
  }

  years = own_years(placement, pair.sample.size)
  shifts.flat_map(shift => {
    slides_by(pair, years, side, shift).filter(slide => slide.gain >= min_gain)
  })
}

// Each segment is the one before it and one more ring, so its gain is a running total.
fn slides_by(pair: Pair, years: [Int?], side: Side, shift: Int) -> List<Slide> {
  proved require years.size == pair.sample.size > 0

  claim every slide in result {
    slide.segment.side == side and slide.segment.is_cut_from(pair) and slide.shift == shift
  }

  claim every segment: Segment {
    if segment.side == side and segment.is_cut_from(pair) {
      any slide in result { slide.segment == segment }
    }
  }

  claim every placement: Placement {
    if are_own_years(years, placement) {
      every slide in result {
        slide.gain == stated_gain(pair, placement, slide.segment, shift)
      }
    }
  }

  var found = List<Slide>(), gain = 0
  for rings in 1..years.size {
    invariant every placement: Placement {
      if are_own_years(years, placement) {
        gain == stated_gain(pair, placement, Segment { side, rings: rings - 1 }, shift)
      }
    }

    ring = if side == :older { rings - 1 } else { years.size - rings }
    if years[ring] is some(year) {
      gain += points_at(pair, ring, year + shift) - points_at(pair, ring, year)
    }

    found.push(Slide { segment: Segment { side, rings }, shift, gain })
  }

  found
}

spec fn are_own_years(years: [Int?], placement: Placement) -> Bool {
  every ring, year in years { year == own_year(placement, years.size, ring) }
}

fn own_years(placement: Placement, ring_count: Size) -> List<Int?> {
  proved require placement.is_orderly(ring_count)

  claim result.size == ring_count and are_own_years(result, placement)

  var years = List<Int?>.filled(ring_count, none)
  for at, slot in placement.slots(ring_count) {
    invariant every ring, year in years {
      year == own_year_before(placement, ring, placement.first_year + at)
    }

    if slot.rings == 1 { years[slot.first_ring] = slot.year }
  }

  years
}

fn points_at(pair: Pair, ring: Size, year: Int) -> Int {
  strength = pair.master.get(year - pair.master_start) else return 0
  score.points(pair.sample[ring], strength)
}
