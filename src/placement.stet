// One way of laying a sample on the calendar, and how well it then fits the master.
import ./score
import ./strip { Strip }

// A missing ring is a year with no column in the sample. A doubled ring is a year with two.
pub table EditKind | rings: Size {
  missing          | 0
  doubled          | 2
}

pub data Edit { year: Int, kind: EditKind }

// `first_year` is the year of the sample's first ring. The edits are in order, one to a year.
pub data Placement { first_year: Int, edits: List<Edit> = [] }

// A year of a placement, which holds `rings` of the sample's rings, from the index `first_ring`.
pub data Slot { year: Int, first_ring: Size, rings: Size }

// The strengths of the two strips that are being compared.
pub data Pair { sample: List<Size>, master: List<Size>, master_start: Int }

pub fn Pair.new(sample: Strip, master: Strip) -> Pair {
  Pair {
    sample: score.strengths(sample.heights),
    master: score.strengths(master.heights),
    master_start: master.first_number,
  }
}

pub fn Pair.master_end(self) -> Int { @master_start + @master.size - 1 }

// Lists the years from the sample's first ring to its last.
pub fn Placement.slots(self, ring_count: Size) -> List<Slot> {
  // No year is skipped or repeated.
  claim every at, slot in result { slot.year == @first_year + at }

  // Each ring is in exactly one year, and they stay in order.
  claim every at, slot in result { slot.first_ring == result[..at].sum(before => before.rings) }
  claim result.sum(slot => slot.rings) == ring_count

  // A year has one ring unless an edit says otherwise.
  claim every slot in result {
    if slot.rings != 1 {
      @edits.any(change => change.year == slot.year and change.kind.rings == slot.rings)
    }
  }

  var slots = List<Slot>(), placed: Size = 0
  while placed < ring_count {
    year = @first_year + slots.size
    rings = @rings_in(year)
    if placed + rings > ring_count { panic("the search never doubles the last ring") }
    slots.push(Slot { year, first_ring: placed, rings })
    placed += rings
  }

  slots
}

fn Placement.rings_in(self, year: Int) -> Size {
  @edits.first_where(change => change.year == year)?.kind.rings else 1
}

pub fn Pair.last_year(self, placement: Placement) -> Int {
  missing = placement.edits.count(change => change.kind == :missing)
  doubled = placement.edits.count(change => change.kind == :doubled)
  placement.first_year + @sample.size - 1 + missing - doubled
}

// The first and last years that are in both strips.
pub fn Pair.shared_years(self, placement: Placement) -> (Int, Int) {
  (max(placement.first_year, @master_start), min(@last_year(placement), @master_end()))
}

// The number of years that are compared. A year with an edit isn't, so it can't lengthen an
// overlap.
pub fn Pair.overlap(self, placement: Placement) -> Int {
  (first, last) = @shared_years(placement)
  last - first + 1 - placement.edits.size
}

// A year with an edit pays the penalty, and its marks aren't scored.
pub fn Pair.score(self, placement: Placement) -> Int {
  var total = -score.edit_penalty * placement.edits.size
  for slot in placement.slots(@sample.size) {
    if slot.rings == 1 and @master.get(slot.year - @master_start) is some(strength) {
      total += score.points(@sample[slot.first_ring], strength)
    }
  }

  total
}
