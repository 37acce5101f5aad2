// What a dated sample has to say about each year, when a site's master is built.
import ./placement { Pair, Placement, is_edited, rings_before }
import ./sample { Wood }
import ./slide { Segment }

// `says` has the sample's strength in each year from its first, or none where it has no say.
pub data Witness { wood: Wood, first_year: Int, says: List<Size?> }

pub spec fn Witness.stated_say(self, year: Int) -> Size? {
  if @first_year <= year < @first_year + @says.size { @says[year - @first_year] } else { none }
}

pub fn Witness.say(self, year: Int) -> Size? {
  claim result == @stated_say(year)

  try @says.get(year - @first_year)
}

// Whether a ring, counted from 0, is in a segment that the marks don't pin down.
spec fn is_loose_ring(pair: Pair, date: Placement, ring: Int) -> Bool {
  any segment: Segment {
    slide.is_loose(pair, date, segment)
      and if segment.side == :older {
        ring < segment.rings
      } else {
        ring >= pair.sample.size - segment.rings
      }
  }
}

// Whether a sample has a say in one of its years, as README.md defines it.
spec fn has_say(pair: Pair, date: Placement, year: Int) -> Bool {
  is_outside = year < pair.master_start or year >= pair.master_start + pair.master.size
  not is_edited(date.edits, year)
    and (is_outside
      or not is_loose_ring(pair, date, rings_before(date.first_year, date.edits, year)))
}

// A sample's say in each of its years. `pair` has the master of the round that dated it.
pub fn says(pair: Pair, date: Placement) -> List<Size?> {
  proved require date.is_orderly(pair.sample.size)

  claim date.first_year + result.size - 1 == date.end(pair.sample.size)
  claim every at, say in result {
    year = date.first_year + at
    if has_say(pair, date, year) {
      say is some(strength)
        and pair.sample.get(rings_before(date.first_year, date.edits, year)) == strength
    } else {
      say is none
    }
  }

  first_pinned = slide.loose_end(pair, date, :older)?.rings else 0
  past_pinned = pair.sample.size - (slide.loose_end(pair, date, :newer)?.rings else 0)
  date.slots(pair.sample.size).map(slot => {
    is_pinned = first_pinned <= slot.first_ring < past_pinned
    is_outside = not pair.master_start <= slot.year <= pair.master_end()
    if slot.rings == 1 and (is_pinned or is_outside) { pair.sample[slot.first_ring] } else { none }
  })
}
