part of placement

spec fn has_one_to_a_year(edits: [Edit]) -> Bool {
  every at in 0..edits.size {
    every earlier in 0..at { edits[earlier].year < edits[at].year }
  }
}

// A year adds the rings of its edit, or one ring if it has none.
proof fn one_more_year(first_year: Int, edits: [Edit], year: Int) {
  claim if has_one_to_a_year(edits) {
    added = rings_before(first_year, edits, year + 1) - rings_before(first_year, edits, year)
    (every change in edits {
      if change.year == year { added == change.kind.rings }
    }) and (added == 1 or edits.any(change => change.year == year))
  }

  if edits.size > 0 { one_more_year(first_year, edits[..edits.size - 1], year) }
}

proof fn rings_only_add_up(first_year: Int, edits: [Edit], year: Int, later: Int) {
  require has_one_to_a_year(edits), year <= later
  decreases later - year
  claim rings_before(first_year, edits, year) <= rings_before(first_year, edits, later)

  if year < later {
    rings_only_add_up(first_year, edits, year, later - 1)
    one_more_year(first_year, edits, later - 1)
  }
}

// There are rings left in each year up to the end, and none after it.
proof fn rings_run_out_at_end(placement: Placement, ring_count: Int, year: Int) {
  spec end = placement.end(ring_count)
  spec used = rings_before(placement.first_year, placement.edits, year)
  claim if placement.is_orderly(ring_count) and year <= end { used < ring_count }
  claim if placement.is_orderly(ring_count) and year == end + 1 { used == ring_count }

  if placement.is_orderly(ring_count) and year <= end {
    rings_only_add_up(placement.first_year, placement.edits, year, end)
  }
}

proof fn each_edit_takes_a_year(edits: [Edit], from: Int, stop: Int) {
  decreases stop - from
  claim if from <= stop and lie_between(edits, from - 1, stop) {
    range_list(from, stop).count(year => not is_edited(edits, year)) == stop - from - edits.size
  }

  if from < stop and lie_between(edits, from - 1, stop) {
    if edits.last() is some(last) and last.year == stop - 1 {
      earlier = edits[..edits.size - 1]
      each_edit_takes_a_year(earlier, from, stop - 1)
    } else {
      each_edit_takes_a_year(edits, from, stop - 1)
    }
  }
}
