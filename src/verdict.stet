// Decides whether the best candidate can be given as a date, and which others are worth a look.
// report.stet puts that in words.
import ./placement { Pair, Placement }
import ./score { min_lead }
import ./search { Candidate, EditLimit }
import ./slide { Segment, Side, Slide }

// About five matched marks of average strength, with nothing against them.
pub const min_score = 150

// A candidate at another place on the master is a near tie if it has this share of the best score.
// Chance matches score more on longer and busier strips, so a fixed lead wouldn't be enough.
const rival_percent = 60

pub type Count = Int where it >= 1, "has to be at least 1"

pub data Settings { max_edits: EditLimit, min_overlap: Count, top: Count, width: Count }

pub type Doubt =
  | short_overlap
  | weak_match
  | near_tie
  | too_few_edits(Candidate)  // the best one that has more edits than are allowed
  | possible_break(Slide)

// What a date leaves open.
pub data Warnings {
  another_reading: Candidate?,
  shared_years: (Int, Int),  // the rings before the first and after the last are only counted
  loose_ends: List<Segment>,
}

pub type Finding = dated(Warnings) | undated(List<Doubt>)

pub data Verdict {
  finding: Finding,
  best: Candidate,              // the date, if the sample is dated
  runners_up: List<Candidate>,  // the rest of the list, from the best's rival if there's a near tie
  has_more_ties: Bool,          // whether a near tie didn't fit in the list
}

pub fn Verdict.is_dated(self) -> Bool { @finding is :dated(_) }

pub fn Verdict.listed(self) -> List<Candidate> { [@best] + @runners_up }

pub fn reach(pair: Pair, settings: Settings) -> Verdict {
  ranked = candidates(pair, settings.max_edits)
  best = ranked[0]
  past_limit = search.best_past_limit(pair, best, settings.max_edits)
  gap = slide.possible_break(pair, best.placement)
  reasons = doubts(ranked, settings.min_overlap, past_limit, gap)
  finding: Finding = if reasons.is_empty() {
    :dated(warnings(pair, best, settings.max_edits))
  } else {
    :undated(reasons)
  }

  // A near tie is always shown. The one extra candidate tells whether the list cuts others off.
  room = min(if reasons.has(:near_tie) { max(settings.top, 2) } else { settings.top }, ranked.size)
  listed = shortlist(ranked, room + 1)
  has_more_ties = listed.get(room) is some(next) and is_near_tie(best, next)
  Verdict { finding, best, runners_up: listed.first_items(room)[1..], has_more_ties }
}

fn warnings(pair: Pair, date: Candidate, max_edits: EditLimit) -> Warnings {
  proved require date.is_accurate(pair)

  // Each loose segment is within a loose one that's named.
  claim every segment: Segment {
    if slide.is_loose(pair, date.placement, segment) {
      any named in result.loose_ends {
        named.side == segment.side
          and named.rings >= segment.rings
          and slide.is_loose(pair, date.placement, named)
      }
    }
  }

  Warnings {
    another_reading: another_reading(pair, date, max_edits),
    shared_years: pair.shared_years(date.placement),
    loose_ends: Side.all.filter_map(side => slide.loose_end(pair, date.placement, side)),
  }
}

// A near tie, as README.md defines it.
pub spec fn nearly_ties(best: Candidate, other: Candidate) -> Bool {
  best.score - other.score < 20
    or (not other.placement.is_at_place_of(best.placement) and 5 * other.score >= 3 * best.score)
}

pub spec fn has_near_tie(ranked: [Candidate]) -> Bool {
  any at in 1..ranked.size { nearly_ties(ranked[0], ranked[at]) }
}

// Whether a placement has a date's years and another number of edits, and is within 20 points.
pub spec fn is_close_reading(
  other: Placement,
  date: Placement,
  pair: Pair,
  max_edits: Int,
) -> Bool {
  pair.allows(other)
    and other.edits.size <= max_edits
    and other.edits.size != date.edits.size
    and other.first_year == date.first_year
    and other.end(pair.sample.size) == date.end(pair.sample.size)
    and pair.fit(date) - pair.fit(other) < 20
}

// Ranks the candidates that a verdict rests on, with one for each pair of dates.
//
// The best way to get a rival's dates may be to copy the best candidate, with an edit near each
// end. That's at the same place and ties with nothing, so the rival is listed in its stead.
pub fn candidates(pair: Pair, max_edits: EditLimit) -> List<Candidate> {
  spec found = search.rank(pair, max_edits)
  claim result.first() == found.first()
  claim every tried in found { result.any(kept => kept.has_dates_of(tried)) }
  claim search.is_in_order(result) and search.have_different_dates(result)
  claim every candidate in result {
    candidate.is_accurate(pair) and candidate.placement.edits.size <= max_edits
  }

  // No near tie is lost, whichever way it's reached.
  claim if has_near_tie(found) { has_near_tie(result) }
  claim every other: Placement {
    if pair.allows(other)
        and other.edits.size <= max_edits
        and not other.is_at_place_of(result[0].placement)
        and 5 * pair.fit(other) >= 3 * result[0].score {
      has_near_tie(result)
    }
  }

  ranked = search.rank(pair, max_edits)
  best = ranked[0]

  // A rival is only hidden by a candidate with its dates that's at the best one's place. That
  // candidate and the best have up to `max_edits` each, so they start at most twice that far apart.
  rivals =
    search.around(best, 2 * max_edits, pair, max_edits).filter(other => is_near_tie(best, other))
  listed = ranked.map(candidate => or_hidden_rival(candidate, best, rivals))

  // The claims hold before the list is put back in order, and sorting leaves the best one first.
  prove listed[0] == best
  prove search.have_different_dates(listed)
  prove every candidate in listed {
    candidate.is_accurate(pair) and candidate.placement.edits.size <= max_edits
  }

  prove every at in 1..listed.size { best.outranks(listed[at]) }
  prove if has_near_tie(ranked) { has_near_tie(listed) }
  prove every other: Placement {
    if pair.allows(other)
        and other.edits.size <= max_edits
        and not other.is_at_place_of(best.placement)
        and 5 * pair.fit(other) >= 3 * best.score {
      has_near_tie(listed)
    }
  }

  search.sorted_by_rank(listed)
}

fn or_hidden_rival(candidate: Candidate, best: Candidate, rivals: [Candidate]) -> Candidate {
  claim result.has_dates_of(candidate) and (result == candidate or rivals.has(result))
  claim if is_too_close(best, candidate) or not is_same_place(best, candidate) {
    result == candidate
  } else if rivals.any(rival => rival.has_dates_of(candidate)) {
    rivals.has(result)
  }

  if is_too_close(best, candidate) or not is_same_place(best, candidate) { return candidate }

  same_dates = rivals.filter(rival => rival.has_dates_of(candidate))
  same_dates.min_by(rival => rival.rank_key()) else candidate
}

// The ranking has just one candidate with the date's years. This finds the best reading of them
// with another number of edits, if it's close.
fn another_reading(pair: Pair, date: Candidate, max_edits: EditLimit) -> Candidate? {
  proved require date.is_accurate(pair)

  claim if result is some(found) {
    found.is_accurate(pair) and is_close_reading(found.placement, date.placement, pair, max_edits)
  }

  // No other scores more, or as much with fewer edits.
  claim every other: Placement {
    if is_close_reading(other, date.placement, pair, max_edits) {
      result is some(found) and found.stands_for(other, pair)
    }
  }

  close = search.around(date, 0, pair, max_edits).filter(other => {
    other.has_dates_of(date)
      and other.placement.edits.size != date.placement.edits.size
      and is_too_close(date, other)
  })

  close.min_by(other => other.rank_key())
}

// Returns the reasons to leave the sample undated. If there are none, `ranked[0]` is its date.
// `past_limit` is the best candidate that has more edits than the user allowed, and `gap` is the
// possible break in `ranked[0]`.
fn doubts(
  ranked: [Candidate],
  min_overlap: Int,
  past_limit: Candidate?,
  gap: Slide?,
) -> List<Doubt> {
  require not ranked.is_empty()

  claim result.has(:short_overlap) == (ranked[0].overlap < min_overlap)
  claim result.has(:weak_match) == (ranked[0].score < 150)
  claim result.has(:near_tie) == has_near_tie(ranked)
  claim every other: Candidate {
    result.has(:too_few_edits(other))
      == (past_limit == other and other.score + 20 > ranked[0].score)
  }

  claim every named: Slide { result.has(:possible_break(named)) == (gap == named) }

  // Whatever order they came in, nobody gets a date while another one fits about as well or better.
  claim if result.is_empty() {
    every at in 1..ranked.size { ranked[at].score + 20 <= ranked[0].score }
  }

  best = ranked[0]
  var found = List<Doubt>()
  if best.overlap < min_overlap { found.push(:short_overlap) }
  if best.score < min_score { found.push(:weak_match) }
  if ranked[1..].any(other => is_near_tie(best, other)) { found.push(:near_tie) }
  if past_limit is some(other) and is_too_close(best, other) { found.push(:too_few_edits(other)) }
  if gap is some(named) { found.push(:possible_break(named)) }
  found
}

fn is_near_tie(best: Candidate, other: Candidate) -> Bool {
  claim result == nearly_ties(best, other)

  is_too_close(best, other)
    or (not is_same_place(best, other) and 100 * other.score >= rival_percent * best.score)
}

fn is_too_close(best: Candidate, other: Candidate) -> Bool { best.score - other.score < min_lead }

// Whether two candidates start so near each other that their edits could bring them into step. They
// may then owe their scores to the same marks, which doesn't make them rivals.
pub fn is_same_place(a: Candidate, b: Candidate) -> Bool {
  claim result == a.placement.is_at_place_of(b.placement)

  edits = a.placement.edits.size + b.placement.edits.size
  (a.placement.first_year - b.placement.first_year).abs() <= edits
}

// Picks up to `size` candidates in order. Every good match has a crowd at the same place, with
// needless edits. Those would fill the list, so they're left out unless they're close to the best.
fn shortlist(ranked: [Candidate], size: Size) -> List<Candidate> {
  claim result.size <= size and every candidate in result { ranked.has(candidate) }
  claim if size > 0 { result.first() == ranked.first() }

  // The list is in order, and a near tie is never left off it if there's room for two.
  claim if search.is_in_order(ranked) { search.is_in_order(result) }
  claim if search.is_in_order(ranked) and size >= 2 and has_near_tie(ranked) {
    result.size >= 2 and nearly_ties(result[0], result[1])
  }

  var listed = List<Candidate>()
  for at, candidate in ranked {
    invariant if at > 0 { listed.first() == ranked.first() }
    invariant if search.is_in_order(ranked) and has_near_tie(ranked) {
      if listed.size >= 2 {
        nearly_ties(listed[0], listed[1])
      } else {
        not has_near_tie(ranked[..at])
      }
    }

    if listed.size == size { break }
    if is_too_close(ranked[0], candidate)
        or not listed.any(better => is_same_place(better, candidate)) {
      listed.push(candidate)
    }
  }

  listed
}
