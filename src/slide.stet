// Cuts a placed sample in two, and asks how one piece would fit if it were moved by itself.
import ./placement { Pair, Placement, is_edited, rings_before }
import ./score

pub type Side = older | newer

// So many rings, counted from one end of the sample.
pub data Piece { side: Side, rings: Size }

// Whether a cut between two neighboring rings leaves this piece.
pub spec fn Piece.is_cut_from(self, pair: Pair) -> Bool { 0 < @rings < pair.sample.size }

// The year that a ring has to itself. The rings of a doubled pair have none.
spec fn own_year(placement: Placement, ring_count: Int, ring: Int) -> Int? {
  range_list(placement.first_year, placement.end(ring_count) + 1).last_where(year => {
    not is_edited(placement.edits, year)
      and rings_before(placement.first_year, placement.edits, year) == ring
  })
}

spec fn stated_points_at(pair: Pair, ring: Int, year: Int) -> Int {
  strength = pair.master.get(year - pair.master_start) else return 0
  score.stated_points(pair.sample.get(ring) else 0, strength)
}

spec fn stated_ring_gain(pair: Pair, placement: Placement, ring: Int, shift: Int) -> Int {
  year = own_year(placement, pair.sample.size, ring) else return 0
  stated_points_at(pair, ring, year + shift) - stated_points_at(pair, ring, year)
}

// The gain of moving a piece by `shift` years, as README.md defines it. A negative shift is
// earlier.
pub spec fn stated_gain(pair: Pair, placement: Placement, piece: Piece, shift: Int) -> Int {
  range_list(0, piece.rings).sum(from_end => {
    ring = if piece.side == :older { from_end } else { pair.sample.size - 1 - from_end }
    stated_ring_gain(pair, placement, ring, shift)
  })
}

// Whether moving the piece opens a gap of 2 to 10 years between it and the other one.
spec fn opens_gap(pair: Pair, piece: Piece, shift: Int) -> Bool {
  piece.is_cut_from(pair)
    and if piece.side == :older { -10 <= shift <= -2 } else { 2 <= shift <= 10 }
}

// Whether no piece would gain 100 points across such a gap.
pub spec fn is_unbroken(pair: Pair, placement: Placement) -> Bool {
  every piece: Piece {
    every shift in -10..11 {
      if opens_gap(pair, piece, shift) { stated_gain(pair, placement, piece, shift) < 100 }
    }
  }
}
