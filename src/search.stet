// Slides the sample along the master, and finds the best placement for each pair of dates.
import ./placement { Edit, EditKind, Pair, Placement, count_kind, lie_between }
import ./score

part proofs/search

// The work grows with the square of this number.
pub type EditLimit = Int where 0 <= it <= 20

// How many edits past the limit `best_past_limit` looks.
const spare_edits = 3

pub data Candidate { placement: Placement, last_year: Int, overlap: Int, score: Int }

// Whether the placement is allowed, and the candidate's numbers are those of its placement.
pub spec fn Candidate.is_accurate(self, pair: Pair) -> Bool {
  pair.allows(@placement)
    and @last_year == @placement.end(pair.sample.size)
    and @overlap == pair.compared_years(@placement)
    and @score == pair.fit(@placement)
}

// Whether the candidate has the placement's dates, and a higher score or else no more edits.
pub spec fn Candidate.stands_for(self, placement: Placement, pair: Pair) -> Bool {
  @placement.first_year == placement.first_year
    and @last_year == placement.end(pair.sample.size)
    and @score >= pair.fit(placement)
    and (@score > pair.fit(placement) or @placement.edits.size <= placement.edits.size)
}

// The order in README.md: the higher score, fewer edits, the longer overlap, and the earlier dates.
pub spec fn Candidate.outranks(self, other: Candidate) -> Bool {
  if @score != other.score { return @score > other.score }
  edits = @placement.edits.size
  if edits != other.placement.edits.size { return edits < other.placement.edits.size }
  if @overlap != other.overlap { return @overlap > other.overlap }
  first_year = @placement.first_year
  if first_year != other.placement.first_year { return first_year < other.placement.first_year }
  @last_year < other.last_year
}

pub spec fn is_in_order(candidates: [Candidate]) -> Bool {
  every at, later in candidates {
    every earlier in 0..at { candidates[earlier].outranks(later) }
  }
}

pub spec fn have_different_dates(candidates: [Candidate]) -> Bool {
  every at, later in candidates {
    every earlier in 0..at {
      candidates[earlier].placement.first_year != later.placement.first_year
        or candidates[earlier].last_year != later.last_year
    }
  }
}

// The best way found so far to reach a year with so many missing rings and so many doubled ones.
data Attempt { score: Int, edits: List<Edit> }

// Returns a candidate for each first and last year that the sample could have, best first.
//
// Edits are only supposed strictly inside the overlap, since only the years on both sides of one
// can be evidence for it.
pub fn rank(pair: Pair, max_edits: EditLimit) -> List<Candidate> {
  claim is_in_order(result) and have_different_dates(result)
  claim every candidate in result {
    candidate.is_accurate(pair) and candidate.placement.edits.size <= max_edits
  }

  // Every overlap is tried, with every choice of edits.
  claim every placement: Placement {
    if pair.allows(placement) and placement.edits.size <= max_edits {
      any candidate in result { candidate.stands_for(placement, pair) }
    }
  }

  // No placement fits better than the first candidate, whether or not it's in the list.
  claim every placement: Placement {
    if pair.allows(placement) and placement.edits.size <= max_edits {
      result.size > 0 and result[0].score >= pair.fit(placement)
    }
  }

  var candidates = List<Candidate>()
  for first_year in pair.master_start - pair.sample.size + 1..pair.master_end() + 1 {
    invariant every candidate in candidates { candidate.placement.first_year < first_year }
    invariant every placement: Placement {
      if pair.allows(placement)
          and placement.edits.size <= max_edits
          and placement.first_year < first_year {
        any candidate in candidates { candidate.stands_for(placement, pair) }
      }
    }

    candidates.append(best_for_each_last_year(starting_in(first_year, pair, max_edits)))
  }

  sorted_by_rank(candidates)
}

// A sample that needs more edits than the limit still has a clear best candidate, whose dates are a
// year or two out. This looks around that candidate for the best one that the limit has ruled out.
pub fn best_past_limit(pair: Pair, best: Candidate, max_edits: EditLimit) -> Candidate? {
  claim if result is some(found) {
    found.is_accurate(pair) and max_edits < found.placement.edits.size <= max_edits + 3
  }

  // It's as good as any placement with up to three edits too many at the same place on the master.
  claim every other: Placement {
    if pair.allows(other)
        and max_edits < other.edits.size <= max_edits + 3
        and best.placement.edits.size <= max_edits
        and other.is_at_place_of(best.placement) {
      result is some(found) and found.score >= pair.fit(other)
    }
  }

  // Two placements at the same place start no further apart than the edits that they have between
  // them. `best` has up to `max_edits`, and the other has up to `max_edits + spare_edits`.
  var candidates = around(best, 2 * max_edits + spare_edits, pair, max_edits + spare_edits)
  candidates.retain(candidate => candidate.placement.edits.size > max_edits)
  candidates.min_by(candidate => candidate.rank_key())
}

// Returns the best way to get each pair of dates with each number of edits, for the first years
// that are within `reach` of the best candidate's.
pub fn around(best: Candidate, reach: Size, pair: Pair, max_edits: Size) -> List<Candidate> {
  claim every found in result {
    found.is_accurate(pair) and found.placement.edits.size <= max_edits
  }

  claim every other: Placement {
    if pair.allows(other)
        and other.edits.size <= max_edits
        and best.placement.first_year - reach <= other.first_year
        and other.first_year <= best.placement.first_year + reach {
      any found in result {
        found.stands_for(other, pair) and found.placement.edits.size == other.edits.size
      }
    }
  }

  var candidates = List<Candidate>()
  for first_year in best.placement.first_year - reach..best.placement.first_year + reach + 1 {
    invariant every other: Placement {
      if pair.allows(other)
          and other.edits.size <= max_edits
          and best.placement.first_year - reach <= other.first_year < first_year {
        any found in candidates {
          found.stands_for(other, pair) and found.placement.edits.size == other.edits.size
        }
      }
    }

    candidates.append(starting_in(first_year, pair, max_edits))
  }

  candidates
}

pub fn sorted_by_rank(take candidates: List<Candidate>) -> List<Candidate> {
  proved require have_different_dates(candidates)
  claim is_in_order(result) and have_different_dates(result)
  claim is_permutation(result, old candidates)

  candidates.sort_by(candidate => candidate.rank_key())
  candidates
}

pub fn Candidate.has_dates_of(self, other: Candidate) -> Bool {
  @placement.first_year == other.placement.first_year and @last_year == other.last_year
}

// Of two equal scores, the one that supposes less comes first, and then the one that compares more.
pub fn Candidate.rank_key(self) -> (Int, Int, Int, Int, Int) {
  (-@score, @placement.edits.size, -@overlap, @placement.first_year, @last_year)
}

// A missing ring and a doubled one cancel out, so several candidates can end in the same year.
fn best_for_each_last_year(take candidates: List<Candidate>) -> List<Candidate> {
  claim every kept in result { (old candidates).has(kept) }
  claim every offered in old candidates {
    any kept in result {
      kept.last_year == offered.last_year and not offered.outranks(kept)
    }
  }

  claim every at in 0..result.size {
    every earlier in 0..at { result[earlier].last_year < result[at].last_year }
  }

  candidates.sort_by(candidate => (candidate.last_year, candidate.rank_key()))
  candidates.dedup_by(candidate => candidate.last_year)
  candidates
}

// Walks through the overlap a year at a time. Attempts with the same numbers of missing and doubled
// rings have come to the same ring, so only the best of them is kept.
fn starting_in(first_year: Int, pair: Pair, max_edits: Size) -> List<Candidate> {
  spec walk = Walk { pair, first_year, max_edits }
  claim walk.are_accurate(result)
  claim every placement: Placement {
    if walk.tries(placement) {
      any found in result {
        found.stands_for(placement, pair) and found.placement.edits.size == placement.edits.size
      }
    }
  }

  var attempts = List.filled(max_edits + 1, List<Attempt?>.filled(max_edits + 1, none))
  attempts[0][0] = Attempt { score: 0, edits: [] }
  var finished = List<Candidate>()

  start = max(first_year, pair.master_start)
  end = min(first_year + pair.sample.size - 1 + max_edits, pair.master_end())
  for year in start..end + 1 {
    invariant walk.is_at(attempts, year, max_edits + 1, 0)

    // Counting down means that an edit extends an attempt as it stood before this year.
    for missing in reverse 0..max_edits + 1 {
      invariant walk.are_accurate(finished)

      for doubled in reverse 0..max_edits - missing + 1 {
        invariant walk.is_at(attempts, year, missing, doubled)

        // Every placement whose overlap has ended by now has a candidate that's as good.
        invariant walk.covers(finished, year, missing, doubled)

        spec finished_before = finished
        spec before = attempts
        spec stage = Stage { year, missing, doubled }
        ring = year - first_year - missing + doubled
        if ring < pair.sample.size and edit attempts[missing][doubled] is some(attempt) {
          attempt.score += score.points(pair.sample[ring], pair.master[year - pair.master_start])
          if ring == pair.sample.size - 1 or year == pair.master_end() {
            proof can_finish(walk, before, stage)
            finished.push(attempt.finish(first_year, pair))
          }
        }

        if year > start and missing > 0 {
          offer(edit attempts[missing][doubled], attempts[missing - 1][doubled], Edit {
            year,
            kind: :missing,
          })
        }

        if year > start and doubled > 0 {
          offer(edit attempts[missing][doubled], attempts[missing][doubled - 1], Edit {
            year,
            kind: :doubled,
          })
        }

        proof stays_real(walk, before, attempts[missing][doubled], stage)
        proof stays_unbeaten(walk, before, attempts[missing][doubled], stage)
        proof stays_covered(walk, before, finished_before, finished, stage)
      }
    }
  }

  finished
}

// Replaces `best` with `earlier` and one more edit, if that scores more.
fn offer(edit best: Attempt?, earlier: Attempt?, change: Edit) {
  some(attempt) = earlier else return
  total = attempt.score - score.edit_penalty
  if best is some(held) and held.score >= total { return }
  best = Attempt { score: total, edits: attempt.edits + [change] }
}

fn Attempt.finish(self, first_year: Int, pair: Pair) -> Candidate {
  placement = Placement { first_year, edits: @edits }
  Candidate {
    placement,
    last_year: pair.last_year(placement),
    overlap: pair.overlap(placement),
    score: @score,
  }
}
