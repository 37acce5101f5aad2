// Words the verdict on a sample.
import unicode
import ./drawing
import ./leeway
import ./placement { Edit, Pair, Placement }
import ./search { Candidate }
import ./slide { Segment, Slide }
import ./strip { Strip }
import ./verdict { Count, Doubt, Settings, Verdict, Warnings }

pub data Report { is_dated: Bool, text: Text }

// Whether none of README.md's five reasons to leave a sample undated applies.
spec fn is_beyond_doubt(
  pair: Pair,
  ranked: [Candidate],
  min_overlap: Int,
  past_limit: Candidate?,
) -> Bool {
  ranked.first() is some(best)
    and best.overlap >= min_overlap
    and best.score >= 150
    and not verdict.has_near_tie(ranked)
    and (past_limit is not some(other) or other.score + 20 <= best.score)
    and slide.is_unbroken(pair, best.placement)
}

// Whether a placement compares enough years, and leads every other way to date the sample by 20.
spec fn is_safe_date(date: Placement, pair: Pair, settings: Settings) -> Bool {
  pair.allows(date)
    and pair.compared_years(date) >= settings.min_overlap
    and every other: Placement {
      size = pair.sample.size
      is_other_date = other.first_year != date.first_year or other.end(size) != date.end(size)
      is_in_reach = if other.edits.size <= settings.max_edits {
        is_other_date
      } else {
        other.edits.size <= settings.max_edits + 3 and other.is_at_place_of(date)
      }

      if pair.allows(other) and is_in_reach { pair.fit(other) + 20 <= pair.fit(date) }
    }
}

// Whether every way to put the sample at another place on the master gets under 60% of its score.
spec fn has_no_rival(date: Placement, pair: Pair, max_edits: Int) -> Bool {
  every other: Placement {
    if pair.allows(other) and other.edits.size <= max_edits and not other.is_at_place_of(date) {
      5 * pair.fit(other) < 3 * pair.fit(date)
    }
  }
}

spec fn shows(text: Str, rank: Int, candidate: Candidate) -> Bool {
  any section(number, drawn, _, _, _, _) returned lines {
    number == rank and drawn == candidate and text.contains(lines)
  }
}

// Whether each loose segment is within a loose one that the text warns of.
spec fn warns_of_loose_rings(text: Str, pair: Pair, date: Placement) -> Bool {
  every segment: Segment {
    if slide.is_loose(pair, date, segment) {
      any not_pinned_down(named, _) returned line {
        named.side == segment.side
          and named.rings >= segment.rings
          and slide.is_loose(pair, date, named)
          and text.contains(line)
      }
    }
  }
}

// Whether the line after the date is for the best close reading of its years, if there's any.
spec fn tells_of_close_readings(text: Str, pair: Pair, date: Candidate, max_edits: Int) -> Bool {
  every other: Placement {
    if verdict.is_close_reading(other, date.placement, pair, max_edits) {
      any reading_line(named) returned line {
        named.is_accurate(pair)
          and verdict.is_close_reading(named.placement, date.placement, pair, max_edits)
          and named.stands_for(other, pair)
          and text.starts_with("{date_line(date)}{line}")
      }
    }
  }
}

pub fn crossdate(sample: Strip, master: Strip, settings: Settings) -> Report {
  spec strips = Pair(sample, master)
  spec found = verdict.candidates(strips, settings.max_edits)
  spec best = found[0]
  claim result.is_dated == is_beyond_doubt(
    strips,
    found,
    settings.min_overlap,
    search.best_past_limit(strips, best, settings.max_edits),
  )

  // The text starts with the same verdict, and the date that it gives is the best candidate's.
  claim if result.is_dated {
    result.text.starts_with(date_line(best))
  } else {
    result.text.starts_with("Undated.\n")
  }

  // Nobody is given a date that rests on a short overlap or a near tie.
  claim if result.is_dated { is_safe_date(best.placement, strips, settings) }
  claim if result.is_dated { has_no_rival(best.placement, strips, settings.max_edits) }

  // Nor one that leaves a segment of the sample years away from where it plainly fits.
  claim if result.is_dated { slide.is_unbroken(strips, best.placement) }

  // A date names every ring that the marks don't pin down to its year.
  claim if result.is_dated { warns_of_loose_rings(result.text, strips, best.placement) }

  // It says so at once if the rings between its first and last years could well be read otherwise.
  claim if result.is_dated {
    tells_of_close_readings(result.text, strips, best, settings.max_edits)
  }

  // The best candidate is always drawn, and so is a rival if there's a near tie.
  claim shows(result.text, 1, best)
  claim if verdict.has_near_tie(found) {
    any rival in found {
      verdict.nearly_ties(best, rival) and shows(result.text, 2, rival)
    }
  }

  pair = Pair(sample, master)
  reached = verdict.reach(pair, settings)
  drawn = drawings(reached.listed(), pair, sample, master, settings.width)
  text = headline(reached) + details(reached, sample, settings) + drawn
  Report { is_dated: reached.is_dated(), text }
}

// A report's first line.
pub fn headline(reached: Verdict) -> Text {
  if reached.is_dated() { date_line(reached.best) } else { "Undated.\n" }
}

// The warnings or the reasons, and then the ranking. They go between the headline and the drawings.
pub fn details(reached: Verdict, sample: Strip, settings: Settings) -> Text {
  listed = reached.listed()
  var text = match reached.finding {
    :dated(warnings) => warning_lines(warnings, reached.best, sample)
    :undated(doubts) => reason_lines(doubts, listed, sample, settings)
  }

  text.add("\n{ranking(listed)}")
  if reached.has_more_ties {
    text.add("There are more near ties than these. Raise --top to list them.\n")
  }

  text
}

// The legend, and a section for each candidate.
fn drawings(listed: [Candidate], pair: Pair, sample: Strip, master: Strip, width: Count) -> Text {
  proved require pair.sample.size == sample.heights.size
  proved require every candidate in listed { candidate.is_accurate(pair) }

  claim if listed.size >= 1 { shows(result, 1, listed[0]) }
  claim if listed.size >= 2 { shows(result, 2, listed[1]) }

  var text = "\n{drawing.legend}\n"
  for at, candidate in listed {
    invariant if at >= 1 { shows(text, 1, listed[0]) }
    invariant if at >= 2 { shows(text, 2, listed[1]) }

    text.add(section(at + 1, candidate, pair, sample, master, width))
  }

  text
}

// A candidate's heading, its edits and its drawing.
fn section(
  rank: Int,
  candidate: Candidate,
  pair: Pair,
  sample: Strip,
  master: Strip,
  width: Count,
) -> Text {
  // So the years in the heading are the first and last that are drawn.
  proved require candidate.is_accurate(pair) and pair.sample.size == sample.heights.size

  spec end = candidate.placement.end(sample.heights.size)
  claim result.starts_with("\nCandidate {rank}: {candidate.placement.first_year} to {end}\n")
  claim result.ends_with(drawing.draw(sample, master, candidate.placement, width))

  var text = "\nCandidate {rank}: {dates(candidate)}\n"
  text.add("{edit_details(pair, candidate.placement, sample.first_number)}\n")
  text.add(drawing.draw(sample, master, candidate.placement, width))
  text
}

fn date_line(best: Candidate) -> Text {
  spec years = "{best.placement.first_year} to {best.last_year}"
  claim if best.placement.edits.is_empty() {
    result == "Dated: {years}.\n"
  } else {
    result == "Dated: {years}, supposing {edit_list(best.placement.edits)}.\n"
  }

  edits = best.placement.edits
  var text = "Dated: {dates(best)}"
  if not edits.is_empty() { text.add(", supposing {edit_list(edits)}") }
  text.add(".\n")
  text
}

fn warning_lines(warnings: Warnings, date: Candidate, sample: Strip) -> Text {
  claim if warnings.another_reading is some(other) {
    any reading_line(named) returned line { named == other and result.starts_with(line) }
  }

  claim every loose in warnings.loose_ends {
    any not_pinned_down(named, _) returned line { named == loose and result.contains(line) }
  }

  var text = ""
  if warnings.another_reading is some(other) { text.add(reading_line(other)) }

  (first, last) = warnings.shared_years
  if first > date.placement.first_year { text.add(only_counted("before {first}")) }
  if last < date.last_year { text.add(only_counted("after {last}")) }
  for loose in warnings.loose_ends { text.add(not_pinned_down(loose, sample)) }
  text
}

fn reading_line(other: Candidate) -> Text {
  claim result.starts_with("Another reading of these years scores ")

  edits = other.placement.edits
  supposed = if edits.is_empty() { "no missing or doubled ring" } else { edit_list(edits) }
  "Another reading of these years scores {other.score}, supposing {supposed}.\n"
}

fn not_pinned_down(segment: Segment, sample: Strip) -> Text {
  end = if segment.side == :older { "first" } else { "last" }
  "The marks don't pin down {ring_numbers(segment, sample)}, so the {end} year could be off.\n"
}

fn only_counted(years: Str) -> Text {
  "The rings {years} lie outside the master, so they're only counted.\n"
}

fn reason_lines(doubts: [Doubt], listed: [Candidate], sample: Strip, settings: Settings) -> Text {
  best = listed[0]
  var text = ""
  for doubt in doubts {
    text.add(match doubt {
      :short_overlap => {
        years = best.overlap.with_noun("year")
        "Short overlap: the best candidate compares {years}, and a date needs {settings.min_overlap}.\n"
      }
      :weak_match => {
        "Weak match: the best candidate scores {best.score}, and a date needs {verdict.min_score}.\n"
      }
      :near_tie => "Near tie: the best two candidates score {best.score} and {listed[1].score}.\n"
      :too_few_edits(other) => too_few_edits(other)
      :possible_break(gap) => possible_break(gap, sample)
    })
  }

  text
}

fn too_few_edits(other: Candidate) -> Text {
  edits = other.placement.edits
  advice = match search.EditLimit.of(edits.size) {
    some(limit) => "Raise --edits to {limit}."
    none => "That's more than --edits can allow."
  }

  reading = "{dates(other)} would score {other.score}, supposing {edit_list(edits)}"
  "Too few edits: {reading}. {advice}\n"
}

fn possible_break(gap: Slide, sample: Strip) -> Text {
  moved = if gap.shift < 0 { "{-gap.shift} years earlier" } else { "{gap.shift} years later" }
  finding = "{ring_numbers(gap.segment, sample)} would gain {gap.gain} points {moved}"
  "Possible break: {finding}. Date the pieces separately.\n"
}

fn ring_numbers(segment: Segment, sample: Strip) -> Text {
  skipped = if segment.side == :older { 0 } else { sample.heights.size - segment.rings }
  first = sample.first_number + skipped
  if segment.rings == 1 { "ring {first}" } else { "rings {first} to {first + segment.rings - 1}" }
}

fn ranking(listed: [Candidate]) -> Text {
  var rows: List<List<Text>> = [["Rank", "First", "Last", "Score", "Overlap", "Supposing"]]
  for at, candidate in listed {
    numbers = [
      at + 1,
      candidate.placement.first_year,
      candidate.last_year,
      candidate.score,
      candidate.overlap,
    ]
    var cells = numbers.map(number => "{number}")
    cells.push(
      if candidate.placement.edits.is_empty() { "-" } else { edit_list(candidate.placement.edits) }
    )
    rows.push(cells)
  }

  unicode.format_table(rows, [:right, :right, :right, :right, :right])
}

pub fn dates(candidate: Candidate) -> Text {
  "{candidate.placement.first_year} to {candidate.last_year}"
}

fn edit_list(edits: [Edit]) -> Text {
  edits.map(change => "{change.year} {change.kind.name}").join(", ")
}

// Says where in the wood to look for each missing or doubled ring.
fn edit_details(pair: Pair, placement: Placement, first_ring_number: Int) -> Text {
  slots = placement.slots(pair.sample.size)
  var text = ""
  for index, change in placement.edits {
    ring = first_ring_number + slots[change.year - placement.first_year].first_ring
    text.add(match change.kind {
      :missing => "Missing ring: {change.year} falls between rings {ring - 1} and {ring}"
      :doubled => "Doubled ring: {change.year} is both rings {ring} and {ring + 1}"
    })

    (earliest, latest) = leeway.years_for_edit(pair, placement, index)
    if earliest < latest { text.add(" (the year could be from {earliest} to {latest})") }
    text.add(".\n")
  }

  text
}
