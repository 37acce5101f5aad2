// Slides the sample along the master, and finds the best placement for each pair of dates.
import ./placement { Edit, EditKind, Pair, Placement, count_kind, lie_between, rings_before }
import ./score

part proofs/search

// The work grows with the square of this number.
pub type EditLimit = Int where 0 <= it <= 20

// How many edits past the limit `best_past_limit` looks.
const spare_edits = 3

pub data Candidate { placement: Placement, last_year: Int, overlap: Int, score: Int }

// Whether the placement is allowed, and the candidate's numbers are those of its placement.
pub spec fn Candidate.is_accurate(self, pair: Pair) -> Bool {
  pair.allows(@placement)
    and @last_year == @placement.end(pair.sample.size)
    and @overlap == pair.compared_years(@placement)
    and @score == pair.fit(@placement)
}

// The best way found so far to reach a year with so many missing rings and so many doubled ones.
data Attempt { score: Int, edits: List<Edit> }

// Returns a candidate for each first and last year that the sample could have, best first.
//
// Edits are only supposed strictly inside the overlap, since only the years on both sides of one
// can be evidence for it.
pub fn rank(pair: Pair, max_edits: EditLimit) -> List<Candidate> {
  claim every at in 1..result.size { result[at - 1].score >= result[at].score }
  claim every candidate in result {
    candidate.is_accurate(pair) and candidate.placement.edits.size <= max_edits
  }

  var candidates = List<Candidate>()
  for first_year in pair.master_start - pair.sample.size + 1..=pair.master_end() {
    candidates.append(best_for_each_last_year(starting_in(first_year, pair, max_edits)))
  }

  candidates.sort_by(candidate => candidate.rank_key())
  candidates
}

// A sample that needs more edits than the limit still has a clear best candidate, whose dates are a
// year or two out. This looks around that candidate for the best one that the limit has ruled out.
pub fn best_past_limit(pair: Pair, best: Candidate, max_edits: EditLimit) -> Candidate? {
  claim if result is some(found) {
    found.is_accurate(pair) and max_edits < found.placement.edits.size <= max_edits + 3
  }

  reach = 2 * max_edits + spare_edits
  var candidates = List<Candidate>()
  for first_year in best.placement.first_year - reach..=best.placement.first_year + reach {
    candidates.append(starting_in(first_year, pair, max_edits + spare_edits))
  }

  candidates.retain(candidate => candidate.placement.edits.size > max_edits)
  candidates.min_by(candidate => candidate.rank_key())
}

// Of two equal scores, the one that supposes less comes first, and then the one that compares more.
fn Candidate.rank_key(self) -> (Int, Int, Int, Int, Int) {
  (-@score, @placement.edits.size, -@overlap, @placement.first_year, @last_year)
}

// A missing ring and a doubled one cancel out, so several candidates can end in the same year.
fn best_for_each_last_year(take candidates: List<Candidate>) -> List<Candidate> {
  claim every kept in result { (old candidates).has(kept) }

  candidates.sort_by(candidate => (candidate.last_year, candidate.rank_key()))
  candidates.dedup_by(candidate => candidate.last_year)
  candidates
}

// Walks through the overlap a year at a time. Attempts with the same numbers of missing and doubled
// rings have come to the same ring, so only the best of them is kept.
fn starting_in(first_year: Int, pair: Pair, max_edits: Size) -> List<Candidate> {
  spec walk = Walk { pair, first_year, max_edits }
  claim walk.are_accurate(result)

  var attempts = List.filled(max_edits + 1, List<Attempt?>.filled(max_edits + 1, none))
  attempts[0][0] = Attempt { score: 0, edits: [] }
  var finished = List<Candidate>()

  start = max(first_year, pair.master_start)
  end = min(first_year + pair.sample.size - 1 + max_edits, pair.master_end())
  for year in start..end + 1 {
    invariant walk.are_accurate(finished)
    invariant walk.is_at(attempts, year, max_edits + 1, 0)

    // Counting down means that an edit extends an attempt as it stood before this year.
    for missing in reverse 0..max_edits + 1 {
      invariant walk.are_accurate(finished)
      invariant walk.is_at(attempts, year, missing, 0)

      for doubled in reverse 0..max_edits - missing + 1 {
        invariant walk.are_accurate(finished)
        invariant walk.is_at(attempts, year, missing, doubled)

        spec before = attempts
        spec stage = Stage { year, missing, doubled }
        ring = year - first_year - missing + doubled
        if ring < pair.sample.size and edit attempts[missing][doubled] is some(attempt) {
          attempt.score += score.points(pair.sample[ring], pair.master[year - pair.master_start])
          if ring == pair.sample.size - 1 or year == pair.master_end() {
            proof can_finish(walk, before, stage)
            finished.push(attempt.finish(first_year, pair))
          }
        }

        if year > start and missing > 0 {
          offer(edit attempts[missing][doubled], attempts[missing - 1][doubled], Edit {
            year,
            kind: :missing,
          })
        }

        if year > start and doubled > 0 {
          offer(edit attempts[missing][doubled], attempts[missing][doubled - 1], Edit {
            year,
            kind: :doubled,
          })
        }

        proof stays_real(walk, before, attempts[missing][doubled], stage)
      }
    }
  }

  finished
}

// Replaces `best` with `earlier` and one more edit, if that scores more.
fn offer(edit best: Attempt?, earlier: Attempt?, change: Edit) {
  some(attempt) = earlier else return
  total = attempt.score - score.edit_penalty
  if best is some(held) and held.score >= total { return }
  best = Attempt { score: total, edits: attempt.edits + [change] }
}

fn Attempt.finish(self, first_year: Int, pair: Pair) -> Candidate {
  placement = Placement { first_year, edits: @edits }
  Candidate {
    placement,
    last_year: pair.last_year(placement),
    overlap: pair.overlap(placement),
    score: @score,
  }
}
