import random
import ./fixtures { FewEdits }

const master: List<Size> = [0, 30, 0, 0, 20, 20, 0, 10, 0, 0, 0, 30, 0, 20, 0, 0, 30, 30, 0, 10]

fn best_for(sample: List<Size>, max_edits: EditLimit = 2) -> Candidate {
  rank(Pair { sample, master, master_start: 1700 }, max_edits)[0]
}

test "a piece of the master is found where it was cut" {
  expect best_for(master[3..15]) == Candidate {
    placement: Placement { first_year: 1703 },
    last_year: 1714,
    overlap: 12,
    score: 300,
  }
}

test "a sample may hang over either end, or both" {
  expect best_for([30, 0, 0] + master[..9]).placement == Placement { first_year: 1697 }
  expect best_for(master[10..] + [0, 30]).last_year == 1721
  expect best_for([30] + master + [30]).overlap == 20
}

test "a missing ring is put in the narrow year that the sample lacks" {
  best = best_for(master[..11] + master[12..])
  expect best.placement
    == Placement { first_year: 1700, edits: [Edit { year: 1711, kind: :missing }] }
  expect best.last_year == 1719
}

test "a doubled ring is found" {
  best = best_for(master[..9] + [20, 20] + master[10..])
  expect best.placement
    == Placement { first_year: 1700, edits: [Edit { year: 1709, kind: :doubled }] }
  expect best.last_year == 1719
}

expect best_for(master[..11] + master[12..], max_edits: 0).placement.edits.is_empty()

// The model tries every number of rings in every year, and shares no code with the search.
data Reading { first_year: Int, last_year: Int, edits: List<Edit>, overlap: Int, score: Int }

fn model_points(a: Int, b: Int) -> Int {
  if a == 0 or b == 0 { -a - b } else { 3 * min(a, b) }
}

fn read_on(pair: Pair, so_far: Reading, ring: Int, edits_left: Int) -> List<Reading> {
  if ring == pair.sample.size { return [so_far] }

  year = so_far.last_year + 1
  var plain = Reading { ..so_far, last_year: year }
  at = year - pair.master_start
  if 0 <= at < pair.master.size {
    plain.overlap += 1
    plain.score += model_points(pair.sample[ring], pair.master[at])
  }

  var readings = read_on(pair, plain, ring + 1, edits_left)
  if edits_left == 0 or so_far.overlap == 0 or at >= pair.master.size - 1 { return readings }

  for (change, rings) in [(Edit { year, kind: :missing }, 0), (Edit { year, kind: :doubled }, 2)] {
    if ring + rings >= pair.sample.size { continue }
    edited = Reading {
      ..so_far,
      last_year: year,
      edits: so_far.edits + [change],
      score: so_far.score - 60,
    }

    readings.append(read_on(pair, edited, ring + rings, edits_left - 1))
  }

  readings
}

fn every_reading(pair: Pair, max_edits: Int) -> List<Reading> {
  var readings = List<Reading>()
  margin = pair.sample.size + max_edits + 1
  for first_year in pair.master_start - margin..pair.master_start + pair.master.size + margin {
    empty = Reading { first_year, last_year: first_year - 1, edits: [], overlap: 0, score: 0 }
    readings.append(read_on(pair, empty, 0, max_edits))
  }

  readings.filter(reading => reading.overlap > 0)
}

// These are strong enough for an edit to pay for itself in a short strip.
table Mark | strength: Size {
  blank    | 0
  weak     | 10
  medium   | 30
  strong   | 70
}

type Marks = List<Mark> where 1 <= it.size <= 8

fn marked(sample_marks: [Mark], master_marks: [Mark], master_start: Int) -> Pair {
  Pair {
    sample: sample_marks.map(mark => mark.strength),
    master: master_marks.map(mark => mark.strength),
    master_start,
  }
}

fn Candidate.reading(self) -> Reading {
  Reading {
    first_year: @placement.first_year,
    last_year: @last_year,
    edits: @placement.edits,
    overlap: @overlap,
    score: @score,
  }
}

// README.md's order. Readings that differ only in the years of their edits have the same standing.
fn Reading.standing(self) -> List<Int> {
  [-@score, @edits.size, -@overlap, @first_year, @last_year]
}

fn check_ranking(pair: Pair, max_edits: EditLimit) {
  readings = every_reading(pair, max_edits)
  var best = Map<(Int, Int), List<Int>>()
  for reading in readings {
    standing = reading.standing()
    edit held = best.get_or_insert((reading.first_year, reading.last_year), standing)
    if standing < held { held = standing }
  }

  found = rank(pair, max_edits)
  expect found.map(candidate => candidate.reading().standing()) == best.values().sorted()
  for candidate in found {
    expect readings.has(candidate.reading())
    expect pair.score(candidate.placement) == candidate.score
    expect candidate.placement.slots(pair.sample.size).last()?.year == candidate.last_year
  }
}

test "the search finds the best of all readings for each pair of dates, in order" (
  sample_marks: Marks,
  master_marks: Marks,
  master_start: i16,
  max_edits: FewEdits,
) {
  check_ranking(marked(sample_marks, master_marks, master_start), max_edits)
}

fn random_marks(size: Size, edit rng: random.Rng) -> List<Mark> {
  var marks = List<Mark>()
  for _ in 0..size { marks.push(Mark.all[rng.below(Mark.all.size)]) }
  marks
}

test "it does so for long strips too" {
  set_time_limit(120s)
  (rings, years, max_edits) = each((120, 150, 1), (150, 40, 1), (35, 40, 2), (16, 18, 3))
  var rng = random.new(1)
  sample_marks = random_marks(rings, edit rng)
  check_ranking(marked(sample_marks, random_marks(years, edit rng), 1700), max_edits)
}

fn check_past_limit(pair: Pair, best: Candidate, max_edits: EditLimit) {
  // This is how far apart two readings can start, and still be brought into step by their edits.
  reach = max_edits + (max_edits + 3)
  ruled_out = every_reading(pair, max_edits + 3).filter(reading => {
    reading.edits.size > max_edits
      and (reading.first_year - best.placement.first_year).abs() <= reach
  })

  found = best_past_limit(pair, best, max_edits)
  expect found?.reading().standing() == ruled_out.map(reading => reading.standing()).min()
  if found is some(candidate) { expect ruled_out.has(candidate.reading()) }
}

test "the look past the limit finds the best reading that has up to three edits too many" (
  sample_marks: Marks,
  master_marks: Marks,
  max_edits: FewEdits,
) {
  pair = marked(sample_marks, master_marks, 1700)
  check_past_limit(pair, rank(pair, max_edits)[0], max_edits)
}

test "it does so around any candidate, on a master that's longer than its reach" {
  set_time_limit(120s)
  max_edits = each(0, 1)
  var rng = random.new(1)
  sample_marks = random_marks(6, edit rng)
  pair = marked(sample_marks, random_marks(16, edit rng), 1700)
  for around in rank(pair, 0) { check_past_limit(pair, around, max_edits) }
}

test "the look past the limit stops at three more edits" {
  cut = [70, 0, 70, 70, 0, 0, 70].map(strength => Size(strength))
  master_with_gaps = [cut, cut, cut, cut, cut].join([Size(70)])
  pair = Pair { sample: cut + cut + cut + cut + cut, master: master_with_gaps, master_start: 1700 }
  expect best_past_limit(pair, rank(pair, 0)[0], 0)?.placement.edits.size == 3
  expect best_past_limit(pair, rank(pair, 1)[0], 1)?.placement.edits.size == 4
}
