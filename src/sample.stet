// The rings that are to be dated, and the core that they're from.
import ./range { Range }
import ./strip { Strip }

// What tells one core from another: the heights of its whole strip. Unlike a file's name, they're
// the same for every path to the file, and for a copy of it.
pub type Wood = List<Size>

// `rings` may be just a piece of the wood. `start` is the place of the first one in the wood,
// counted from 0.
pub data Sample { rings: Strip, wood: Wood, start: Size }

pub fn Sample.whole(core: Strip) -> Sample { Sample { rings: core, wood: core.heights, start: 0 } }

pub fn Sample.piece(core: Strip, wanted: Range) -> Sample {
  rings = wanted.cut(core)
  Sample { rings, wood: core.heights, start: rings.first_number - core.first_number }
}

pub fn Sample.is_cut_from(self, core: Strip) -> Bool { @wood == core.heights }

// Whether a sample has the ring at this place in its wood.
spec fn has_ring(sample: Sample, place: Int) -> Bool {
  sample.start <= place < sample.start + sample.rings.heights.size
}

pub spec fn share_a_ring(one: Sample, other: Sample) -> Bool {
  one.wood == other.wood and any place: Int { has_ring(one, place) and has_ring(other, place) }
}

pub fn Sample.overlaps(self, other: Sample) -> Bool {
  claim result == share_a_ring(self, other)

  first = max(@start, other.start)
  stop = min(@start + @rings.heights.size, other.start + other.rings.heights.size)
  prove if first < stop { has_ring(self, first) and has_ring(other, first) }
  first < stop and @wood == other.wood
}
