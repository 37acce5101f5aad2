const master: List<Size> = [0, 30, 0, 0, 20, 20, 0, 10, 0, 0, 0, 30, 0, 20, 0, 0, 30, 30, 0, 10]

fn best_for(sample: List<Size>, max_edits: EditLimit = 2) -> Candidate {
  rank(Pair { sample, master, master_start: 1700 }, max_edits)[0]
}

test "a piece of the master is found where it was cut" {
  expect best_for(master[3..15]) == Candidate {
    placement: Placement { first_year: 1703 },
    last_year: 1714,
    overlap: 12,
    score: 300,
  }
}

test "a sample may hang over either end, or both" {
  expect best_for([30, 0, 0] + master[..9]).placement == Placement { first_year: 1697 }
  expect best_for(master[10..] + [0, 30]).last_year == 1721
  expect best_for([30] + master + [30]).overlap == 20
}

test "a missing ring is put in the narrow year that the sample lacks" {
  best = best_for(master[..11] + master[12..])
  expect best.placement
    == Placement { first_year: 1700, edits: [Edit { year: 1711, kind: :missing }] }
  expect best.last_year == 1719
}

test "a doubled ring is found" {
  best = best_for(master[..9] + [20, 20] + master[10..])
  expect best.placement
    == Placement { first_year: 1700, edits: [Edit { year: 1709, kind: :doubled }] }
  expect best.last_year == 1719
}

expect best_for(master[..11] + master[12..], max_edits: 0).placement.edits.is_empty()

// The model tries every number of rings in every year, and shares no code with the search.
data Reading { first_year: Int, last_year: Int, edits: List<Edit>, overlap: Int, score: Int }

fn model_points(a: Int, b: Int) -> Int {
  if a == 0 or b == 0 { -a - b } else { 3 * min(a, b) }
}

fn read_on(pair: Pair, so_far: Reading, ring: Int, edits_left: Int) -> List<Reading> {
  if ring == pair.sample.size { return [so_far] }

  year = so_far.last_year + 1
  var plain = Reading { ..so_far, last_year: year }
  at = year - pair.master_start
  if 0 <= at < pair.master.size {
    plain.overlap += 1
    plain.score += model_points(pair.sample[ring], pair.master[at])
  }

  var readings = read_on(pair, plain, ring + 1, edits_left)
  if edits_left == 0 or so_far.overlap == 0 or at >= pair.master.size - 1 { return readings }

  for (change, rings) in [(Edit { year, kind: :missing }, 0), (Edit { year, kind: :doubled }, 2)] {
    if ring + rings >= pair.sample.size { continue }
    edited = Reading {
      ..so_far,
      last_year: year,
      edits: so_far.edits + [change],
      score: so_far.score - 60,
    }

    readings.append(read_on(pair, edited, ring + rings, edits_left - 1))
  }

  readings
}

fn every_reading(pair: Pair, max_edits: Int) -> List<Reading> {
  var readings = List<Reading>()
  for first_year in pair.master_start - 20..pair.master_start + 20 {
    empty = Reading { first_year, last_year: first_year - 1, edits: [], overlap: 0, score: 0 }
    readings.append(read_on(pair, empty, 0, max_edits))
  }

  readings.filter(reading => reading.overlap > 0)
}

// These are strong enough for an edit to pay for itself in a short strip.
table Mark | strength: Size {
  blank    | 0
  weak     | 10
  medium   | 30
  strong   | 70
}

type Marks = List<Mark> where 1 <= it.size <= 8
type FewEdits = Int where 0 <= it <= 3

test "the search finds the best of all readings for each pair of dates" (
  sample_marks: Marks,
  master_marks: Marks,
  master_start: i16,
  max_edits: FewEdits,
) {
  pair = Pair {
    sample: sample_marks.map(mark => mark.strength),
    master: master_marks.map(mark => mark.strength),
    master_start,
  }

  readings = every_reading(pair, max_edits)
  var best = Map<(Int, Int), Int>()
  for reading in readings {
    edit held = best.get_or_insert((reading.first_year, reading.last_year), reading.score)
    held = max(held, reading.score)
  }

  found = rank(pair, max_edits)
  expect found.size == best.size
  expect Map.of(found, one => ((one.placement.first_year, one.last_year), one.score)) == best
  for Candidate { placement, last_year, overlap, score: total } in found {
    first_year = placement.first_year
    expect readings.has(Reading {
      first_year,
      last_year,
      edits: placement.edits,
      overlap,
      score: total,
    })

    expect pair.score(placement) == total
    expect placement.slots(pair.sample.size).last()?.year == last_year
  }
}
