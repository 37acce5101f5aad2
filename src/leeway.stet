// Between two marks, a missing or doubled ring fits about as well in one empty year as in another.
// Someone who goes back to the wood needs to know how far to look.
import ./placement { Pair, Placement }
import ./score { min_lead }

// Returns the earliest and latest years to which one edit can be moved, with the others left alone,
// for a loss of less than `min_lead`. Some of the years between them may fit worse.
pub fn years_for_edit(pair: Pair, placement: Placement, index: Size) -> (Int, Int) {
  require index < placement.edits.size

  claim result.0 <= placement.edits[index].year <= result.1

  score = pair.score(placement)
  (first, last) = pair.shared_years(placement)
  var earliest = placement.edits[index].year, latest = earliest
  for year in first + 1..last {
    if placement.edits.any(other => other.year == year) { continue }
    if score - pair.score(moved(copy placement, index, year)) < min_lead {
      earliest = min(earliest, year)
      latest = max(latest, year)
    }
  }

  (earliest, latest)
}

fn moved(take placement: Placement, index: Size, year: Int) -> Placement {
  placement.edits[index].year = year
  placement.edits.sort_by(change => change.year)
  placement
}
