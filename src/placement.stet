// One way of laying a sample on the calendar, and how well it then fits the master.
import ./score
import ./strip { Strip }

part proofs/placement

// A missing ring is a year with no column in the sample. A doubled ring is a year with two.
pub table EditKind | rings: Size {
  missing          | 0
  doubled          | 2
}

pub data Edit { year: Int, kind: EditKind }

// `first_year` is the year of the sample's first ring. The edits are in order, one to a year.
pub data Placement { first_year: Int, edits: List<Edit> = [] }

// A year of a placement, which holds `rings` of the sample's rings, from the index `first_ring`.
pub data Slot { year: Int, first_ring: Size, rings: Size }

// The strengths of the two strips that are being compared.
pub data Pair { sample: List<Size>, master: List<Size>, master_start: Int }

pub fn Pair.new(sample: Strip, master: Strip) -> Pair {
  claim result.sample == score.strengths(sample.heights)
  claim result.master == score.strengths(master.heights)
  claim result.master_start == master.first_number

  Pair {
    sample: score.strengths(sample.heights),
    master: score.strengths(master.heights),
    master_start: master.first_number,
  }
}

pub fn Pair.master_end(self) -> Int { @master_start + @master.size - 1 }

pub spec fn count_kind(edits: [Edit], kind: EditKind) -> Int {
  edits.count(change => change.kind == kind)
}

// Each missing ring makes a sample a year longer, and each doubled ring makes it a year shorter.
pub spec fn added_years(edits: [Edit]) -> Int {
  count_kind(edits, :missing) - count_kind(edits, :doubled)
}

// The year of the sample's last ring.
pub spec fn Placement.end(self, ring_count: Int) -> Int {
  @first_year + ring_count - 1 + added_years(@edits)
}

// Whether the edits are in order, one to a year, and strictly between two years.
pub spec fn lie_between(edits: [Edit], after: Int, before: Int) -> Bool {
  (every change in edits { after < change.year < before }) and every at in 0..edits.size {
    every earlier in 0..at { edits[earlier].year < edits[at].year }
  }
}

// Whether each edit has a year of its own, between those of the sample's first and last rings.
pub spec fn Placement.is_orderly(self, ring_count: Int) -> Bool {
  ring_count > 0 and lie_between(@edits, @first_year, @end(ring_count))
}

// The same place on the master, as README.md defines it.
pub spec fn Placement.is_at_place_of(self, other: Placement) -> Bool {
  edits = @edits.size + other.edits.size
  other.first_year - edits <= @first_year <= other.first_year + edits
}

// How many of the sample's rings grew before a year.
pub spec fn rings_before(first_year: Int, edits: [Edit], year: Int) -> Int {
  year - first_year - added_years(edits.filter(change => change.year < year))
}

// Lists the years from the sample's first ring to its last.
pub fn Placement.slots(self, ring_count: Size) -> List<Slot> {
  // No year is skipped or repeated.
  claim every at, slot in result { slot.year == @first_year + at }

  // Each ring is in exactly one year, and they stay in order.
  claim every at, slot in result { slot.first_ring == result[..at].sum(before => before.rings) }
  claim result.sum(slot => slot.rings) == ring_count

  // A year has one ring unless an edit says otherwise.
  claim every slot in result {
    if slot.rings != 1 {
      @edits.any(change => change.year == slot.year and change.kind.rings == slot.rings)
    }
  }

  // The years stop at the last ring's, and every edit that's listed is applied.
  claim if @is_orderly(ring_count) { @first_year + result.size - 1 == @end(ring_count) }
  claim if @is_orderly(ring_count) {
    every change in @edits {
      result[change.year - @first_year].rings == if change.kind == :missing { 0 } else { 2 }
    }
  }

  claim if @is_orderly(ring_count) {
    every slot in result {
      slot.first_ring == rings_before(@first_year, @edits, slot.year)
    }
  }

  var slots = List<Slot>(), placed: Size = 0
  while placed < ring_count {
    invariant if @is_orderly(ring_count) {
      placed == rings_before(@first_year, @edits, @first_year + slots.size)
        and @first_year + slots.size <= @end(ring_count) + 1
    }

    invariant every at, slot in slots { slot.rings == @rings_in(@first_year + at) }

    year = @first_year + slots.size
    rings = @rings_in(year)
    proof rings_run_out_at_end(self, ring_count, year + 1)
    proof one_more_year(@first_year, @edits, year)
    if placed + rings > ring_count { panic("the search never doubles the last ring") }
    slots.push(Slot { year, first_ring: placed, rings })
    placed += rings
  }

  slots
}

fn Placement.rings_in(self, year: Int) -> Size {
  @edits.first_where(change => change.year == year)?.kind.rings else 1
}

pub fn Pair.last_year(self, placement: Placement) -> Int {
  claim result == placement.end(@sample.size)

  missing = placement.edits.count(change => change.kind == :missing)
  doubled = placement.edits.count(change => change.kind == :doubled)
  placement.first_year + @sample.size - 1 + missing - doubled
}

pub spec fn Pair.first_shared(self, first_year: Int) -> Int { max(first_year, @master_start) }

pub spec fn Pair.last_shared(self, placement: Placement) -> Int {
  min(placement.end(@sample.size), @master_start + @master.size - 1)
}

// Whether the strips share a year, and each edit is strictly inside the years that they share.
pub spec fn Pair.allows(self, placement: Placement) -> Bool {
  // Missing rings can't be what brings the sample as far as the master.
  claim if result { placement.first_year + @sample.size > @master_start }

  first = @first_shared(placement.first_year)
  last = @last_shared(placement)
  proof each_edit_takes_a_year(placement.edits, first + 1, last)
  first <= last and @sample.size > 0 and lie_between(placement.edits, first, last)
}

pub spec fn is_edited(edits: [Edit], year: Int) -> Bool { edits.any(change => change.year == year) }

pub spec fn Pair.points_in(self, first_year: Int, edits: [Edit], year: Int) -> Int {
  if is_edited(edits, year) { return 0 }
  score.stated_points(
    @sample.get(rings_before(first_year, edits, year)) else 0,
    @master.get(year - @master_start) else 0,
  )
}

// The points for the shared years before `stop`, less 60 for each edit.
pub spec fn Pair.fit_before(self, first_year: Int, edits: [Edit], stop: Int) -> Int {
  years = range_list(@first_shared(first_year), stop)
  years.sum(year => @points_in(first_year, edits, year)) - 60 * edits.size
}

// A placement's score, as README.md defines it.
pub spec fn Pair.fit(self, placement: Placement) -> Int {
  @fit_before(placement.first_year, placement.edits, @last_shared(placement) + 1)
}

// The number of years that are in both strips, and have no edit.
pub spec fn Pair.compared_years(self, placement: Placement) -> Int {
  years = range_list(@first_shared(placement.first_year), @last_shared(placement) + 1)
  years.count(year => not is_edited(placement.edits, year))
}

// The first and last years that are in both strips.
pub fn Pair.shared_years(self, placement: Placement) -> (Int, Int) {
  claim result.0 == @first_shared(placement.first_year) and result.1 == @last_shared(placement)

  (max(placement.first_year, @master_start), min(@last_year(placement), @master_end()))
}

// The number of years that are compared. A year with an edit isn't, so it can't lengthen an
// overlap.
pub fn Pair.overlap(self, placement: Placement) -> Int {
  claim if @allows(placement) { result == @compared_years(placement) }

  (first, last) = @shared_years(placement)
  proof each_edit_takes_a_year(placement.edits, first, last + 1)
  last - first + 1 - placement.edits.size
}

// A year with an edit pays the penalty, and its marks aren't scored.
pub fn Pair.score(self, placement: Placement) -> Int {
  claim if @allows(placement) { result == @fit(placement) }

  var total = -score.edit_penalty * placement.edits.size
  for at, slot in placement.slots(@sample.size) {
    invariant if @allows(placement) {
      stop = min(placement.first_year + at, @master_start + @master.size)
      total == @fit_before(placement.first_year, placement.edits, stop)
    }

    if slot.rings == 1 and @master.get(slot.year - @master_start) is some(strength) {
      total += score.points(@sample[slot.first_ring], strength)
    }
  }

  total
}
