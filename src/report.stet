// Dates a sample, and words the answer.
import unicode
import ./drawing
import ./leeway
import ./placement { Edit, Pair, Placement }
import ./search { Candidate }
import ./strip { Strip }
import ./verdict { Doubt }

pub type Count = Int where it >= 1, "has to be at least 1"

pub data Settings { max_edits: search.EditLimit, min_overlap: Count, top: Count, width: Count }

pub data Report { is_dated: Bool, text: Text }

pub fn crossdate(sample: Strip, master: Strip, settings: Settings) -> Report {
  pair = Pair(sample, master)
  ranked = search.rank(pair, settings.max_edits)
  past_limit = search.best_past_limit(pair, ranked[0], settings.max_edits)
  doubts = verdict.doubts(ranked, settings.min_overlap, past_limit)

  // A near tie is always shown. The one extra candidate tells whether the list cuts others off.
  room = min(if doubts.has(:near_tie) { max(settings.top, 2) } else { settings.top }, ranked.size)
  shortlist = verdict.shortlist(ranked, room + 1)
  listed = shortlist.first_items(room)

  var text = if doubts.is_empty() {
    dated(pair, listed[0])
  } else {
    undated(doubts, listed, past_limit, settings)
  }

  text.add("\n{ranking(listed)}")
  if shortlist.get(room) is some(next) and verdict.is_near_tie(listed[0], next) {
    text.add("There are more near ties than these. Raise --top to list them.\n")
  }

  text.add("\n{drawing.legend}\n")
  for at, candidate in listed {
    text.add("\nCandidate {at + 1}: {dates(candidate)}\n")
    text.add("{edit_details(pair, candidate.placement, sample.first_number)}\n")
    text.add(drawing.draw(sample, master, candidate.placement, settings.width))
  }

  Report { is_dated: doubts.is_empty(), text }
}

fn dated(pair: Pair, best: Candidate) -> Text {
  edits = best.placement.edits
  var text = "Dated: {dates(best)}"
  if not edits.is_empty() { text.add(", supposing {edit_list(edits)}") }
  text.add(".\n")

  (first, last) = pair.shared_years(best.placement)
  if first > best.placement.first_year { text.add(only_counted("before {first}")) }
  if last < best.last_year { text.add(only_counted("after {last}")) }
  text
}

fn only_counted(years: Str) -> Text {
  "The rings {years} lie outside the master, so they're only counted.\n"
}

fn undated(
  doubts: [Doubt],
  listed: [Candidate],
  past_limit: Candidate?,
  settings: Settings,
) -> Text {
  best = listed[0]
  var text = "Undated.\n"
  for doubt in doubts {
    text.add(match doubt {
      :short_overlap => {
        years = best.overlap.with_noun("year")
        "Short overlap: the best candidate compares {years}, and a date needs {settings.min_overlap}.\n"
      }
      :weak_match => {
        "Weak match: the best candidate scores {best.score}, and a date needs {verdict.min_score}.\n"
      }
      :near_tie => "Near tie: the best two candidates score {best.score} and {listed[1].score}.\n"
      :too_few_edits => {
        other = past_limit else panic("this doubt comes from a candidate past the limit")
        rings = other.placement.edits.size.with_noun("missing or doubled ring")
        "Too few edits: with {rings}, {dates(other)} would score {other.score}. Raise --edits.\n"
      }
    })
  }

  text
}

fn ranking(listed: [Candidate]) -> Text {
  var rows: List<List<Text>> = [["Rank", "First", "Last", "Score", "Overlap", "Supposing"]]
  for at, candidate in listed {
    numbers = [
      at + 1,
      candidate.placement.first_year,
      candidate.last_year,
      candidate.score,
      candidate.overlap,
    ]
    var cells = numbers.map(number => "{number}")
    cells.push(
      if candidate.placement.edits.is_empty() { "-" } else { edit_list(candidate.placement.edits) }
    )
    rows.push(cells)
  }

  unicode.format_table(rows, [:right, :right, :right, :right, :right])
}

fn dates(candidate: Candidate) -> Text {
  "{candidate.placement.first_year} to {candidate.last_year}"
}

fn edit_list(edits: [Edit]) -> Text {
  edits.map(change => "{change.year} {change.kind.name}").join(", ")
}

// Says where in the wood to look for each missing or doubled ring.
fn edit_details(pair: Pair, placement: Placement, first_ring_number: Int) -> Text {
  slots = placement.slots(pair.sample.size)
  var text = ""
  for index, change in placement.edits {
    ring = first_ring_number + slots[change.year - placement.first_year].first_ring
    text.add(match change.kind {
      :missing => "Missing ring: {change.year} falls between rings {ring - 1} and {ring}"
      :doubled => "Doubled ring: {change.year} is both rings {ring} and {ring + 1}"
    })

    (earliest, latest) = leeway.years_for_edit(pair, placement, index)
    if earliest < latest { text.add(" (the year could be from {earliest} to {latest})") }
    text.add(".\n")
  }

  text
}
