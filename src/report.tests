import random
import ./fixtures { FewEdits, damage, pattern, usual }
import ./placement { EditKind }
import ./reader { Seen }
import ./score

fn answer(sample: List<Size>, master: List<Size>, settings: Settings = usual) -> Report {
  crossdate(
    Strip { first_number: 1, heights: sample },
    Strip { first_number: 1700, heights: master },
    settings,
  )
}

test "a pattern that the master has twice is undated, and both places are listed" {
  report = answer(pattern, pattern + pattern, Settings { ..usual, top: 1 })
  expect not report.is_dated
  expect report.text.lines()[..6] == [
    "Undated.",
    "Near tie: the best two candidates score 375 and 375.",
    "",
    "Rank  First  Last  Score  Overlap  Supposing",
    "   1   1700  1739    375       40  -",
    "   2   1740  1779    375       40  -",
  ]
  expect not report.text.contains("more near ties")
}

test "near ties that don't fit in the list are mentioned" {
  thrice = pattern + pattern + pattern
  expect answer(pattern, thrice, Settings { ..usual, top: 2 }).text.contains("more near ties")
  expect not answer(pattern, thrice).text.contains("more near ties")
}

test "a candidate that's only close to the rival isn't one more near tie" {
  master =
    pattern + pattern[..32] + List.filled(8, Size(0)) + pattern[..24] + List.filled(16, Size(0))
  three = answer(pattern, master).text.lines()
  expect three[1] == "Near tie: the best two candidates score 375 and 259."
  expect three[6] == "   3   1780  1819    203       40  -"
  expect not answer(pattern, master, Settings { ..usual, top: 2 }).text.contains("more near ties")
}

// With two edits, the rivals' dates score more by copying most of the best candidate.
test "a rival one year away is a near tie, even if edits give its dates a higher score" {
  var runs = List<Size>()
  for gap in [2, 5, 3, 7, 4] { runs += List.filled(gap, Size(0)) + List.filled(5, Size(1)) }
  sample = runs + [0, 0, 0]
  report = answer(sample, [0, 0] + sample + [0, 0], Settings { ..usual, max_edits: each(0, 2, 20) })
  expect report.text.lines()[..7] == [
    "Undated.",
    "Near tie: the best two candidates score 750 and 500.",
    "",
    "Rank  First  Last  Score  Overlap  Supposing",
    "   1   1702  1750    750       49  -",
    "   2   1701  1749    500       49  -",
    "   3   1703  1751    500       49  -",
  ]
}

test "strips with no marks are undated" {
  blank = List.filled(40, Size(0))
  expect not answer(blank, pattern).is_dated
  expect not answer(pattern, blank).is_dated
  expect answer(blank, blank).text.contains("Weak match: the best candidate scores 0")
}

test "one ring against one year has one candidate" {
  report = answer([1], [1], Settings { ..usual, top: Int.max_value() })
  expect not report.is_dated and report.text.contains("   1   1700  1700     30        1  -\n")
}

test "rings that the master doesn't cover are pointed out" {
  expect answer([0, 0] + pattern + [0], pattern).text.lines()[..3] == [
    "Dated: 1698 to 1740.",
    "The rings before 1700 lie outside the master, so they're only counted.",
    "The rings after 1739 lie outside the master, so they're only counted.",
  ]
}

test "so are those at just one end" {
  expect answer([0] + pattern, pattern).text.lines()[1..4] == [
    "The rings before 1700 lie outside the master, so they're only counted.",
    "The marks don't pin down ring 1, so the first year could be off.",
    "",
  ]
  expect answer(pattern + [0], pattern).text.lines()[1..4] == [
    "The rings after 1739 lie outside the master, so they're only counted.",
    "The marks don't pin down ring 41, so the last year could be off.",
    "",
  ]
}

test "a date may use every edit that's allowed" {
  report = answer(pattern[..18] + pattern[19..], pattern, Settings { ..usual, max_edits: 1 })
  expect report.text.starts_with("Dated: 1700 to 1739, supposing 1718 missing.\n\n")
}

test "a sample that needs more edits than are allowed is undated, and not a year out" {
  var rng = random.new(1), master = List<Size>()
  for _ in 0..146 { master.push(pattern[rng.below(pattern.size)]) }
  sample = master[..27] + master[28..61] + master[62..114] + master[115..]
  report = answer(sample, master)
  expect not report.is_dated

  // Raising the limit gives the score and the edits that were promised.
  raised = answer(sample, master, Settings { ..usual, max_edits: 3 }).text.lines()
  edits = raised[0].strip_prefix("Dated: 1700 to 1845, ") else panic("other dates")
  row = raised.first_where(line => line.starts_with("   1")) else panic("no ranking")
  total = row.words().list()[3]
  expect report.text.lines()[..2]
    == ["Undated.", "Too few edits: 1700 to 1845 would score {total}, {edits} Raise --edits to 3."]
}

test "the rings that a reading past the limit supposes are shown" {
  report = answer(pattern[..18] + pattern[19..], pattern, Settings { ..usual, max_edits: 0 })
  expect report.text.lines()
    .has("Too few edits: 1700 to 1739 would score 273, supposing 1718 missing. Raise --edits to 1.")
}

test "nobody is told to raise --edits above 20" {
  set_time_limit(120s)
  var rng = random.new(1), sample = List<Size>(), master = List<Size>()
  for stretch in 0..22 {
    rings = List.filled_by(12, _ => Size(rng.below(2)))
    if stretch > 0 { master.push(3) }
    master.extend(rings)
    sample.extend(rings)
  }

  reason = answer(sample, master, Settings { ..usual, max_edits: 20, top: 1 }).text
      .lines()
      .first_where(line => line.starts_with("Too few edits"))
    else panic("21 rings are missing")
  expect reason.ends_with(". That's more than --edits can allow.")
  expect reason.count(" missing") == 21
}

test "each edit is located by its year and its ring numbers" {
  master = pattern + pattern.reversed()
  sample = master[..18] + master[19..55] + [1, 1] + master[56..]
  report = answer(sample, master)
  expect report.text.starts_with("Dated: 1700 to 1779, supposing 1718 missing, 1755 doubled.\n")
  expect report.text.contains("""
    Candidate 1: 1700 to 1779
    Missing ring: 1718 falls between rings 18 and 19 (the year could be from 1712 to 1721).
    Doubled ring: 1755 is both rings 55 and 56 (the year could be from 1753 to 1755).
    """)
}

test "an edit that could be in either of two years has its range shown" {
  master = pattern + [3, 0, 0, 3] + pattern.reversed()
  expect answer(master[..41] + master[42..], master).text.contains(
    "Missing ring: 1741 falls between rings 41 and 42 (the year could be from 1741 to 1742).\n"
  )
}

type Height = Int where 0 <= it <= 3
type Heights = List<Height> where 1 <= it.size <= 20

test "every edit in the ranking is also described and drawn" (sample: Heights, master: Heights) {
  report = answer(sample.map(height => Size(height)), master.map(height => Size(height)), Settings {
    ..usual,
    top: 50,
    min_overlap: 1,
  })

  (ranking, some(drawings)) = report.text.cut_text(drawing.legend) else panic("no legend")
  rows = ranking.cut_text("Supposing").1 else panic("no ranking")
  missing = drawings.count("Missing ring")
  doubled = drawings.count("Doubled ring")
  expect rows.count(" missing") == missing and rows.count(" doubled") == doubled
  expect drawings.count("M") == 2 * missing and drawings.count("D") == 3 * doubled
}

// Works out a candidate's row of the ranking from nothing but its drawing and the strips' scales.
fn row_for(columns: [Seen], sample: Strip, master: Strip) -> Text {
  ring_strengths = score.strengths(sample.heights)
  year_strengths = score.strengths(master.heights)
  var total = 0, overlap = 0, supposed = List<Text>()
  for seen in columns {
    if seen.below is '=' | '.' { continue }
    if seen.above is 'M' | 'D' {
      total -= 60
      supposed.push("{seen.year} {if seen.above == 'M' { "missing" } else { "doubled" }}")
    } else {
      overlap += 1
      total += score.points(
        ring_strengths[seen.ring - sample.first_number],
        year_strengths[seen.year - master.first_number],
      )
    }
  }

  supposing = if supposed.is_empty() { "-" } else { supposed.join(", ") }
  "{columns[0].year} {columns[columns.size - 1].year} {total} {overlap} {supposing}"
}

// The lines that say where the drawing's edits are, up to any range of years.
fn details_for(columns: [Seen]) -> List<Text> {
  columns.filter_map(seen => {
    if seen.above == 'M' {
      "Missing ring: {seen.year} falls between rings {seen.ring} and {seen.ring + 1}"
    } else if seen.below == '=' {
      "Doubled ring: {seen.year} is both rings {seen.ring - 1} and {seen.ring}"
    } else {
      none
    }
  })
}

// Cuts 60 years from a master of 90, with up to three rings dropped or added, and now and then with
// an end that the master doesn't cover.
fn cut_sample(seed: u16) -> (List<Size>, List<Size>) {
  var rng = random.new(seed), years = List<Size>()
  for _ in 0..110 { years.push(pattern[rng.below(pattern.size)]) }
  start = rng.below(50)
  var rings = copy years[start..start + 60]
  for _ in 0..rng.below(4) { damage(edit rings, edit rng) }

  (rings, copy years[10..100])
}

type Top = Int where 1 <= it <= 4
type Years = Int where 1 <= it <= 70

test "the verdict, the ranking and each description agree with what's drawn" (
  seed: u16,
  first_ring: i8,
  first_year: i16,
  max_edits: FewEdits,
  min_overlap: Years,
  top: Top,
  width: Years,
) {
  set_time_limit(120s)
  (rings, years) = cut_sample(seed)
  sample = Strip { first_number: first_ring, heights: rings }
  master = Strip { first_number: first_year, heights: years }
  report = crossdate(sample, master, Settings { max_edits, min_overlap, top, width })

  parts = report.text.split_text("\nCandidate ").list()
  rows = parts[0].lines().filter(line => line.starts_with("   ")).map(line => line.words().list())
  expect rows.size == parts.size - 1
  expect rows.size == if report.text.contains("Near tie:") { max(top, 2) } else { top }

  for at, row in rows {
    (description, some(drawn)) = parts[at + 1].cut_text("\n\n") else panic("no drawing")
    columns = reader.read_drawing(drawn, first_ring, row[1].to_int() else panic("no first year"))
    expect columns.filter(seen => seen.above != 'M').map(seen => Size(seen.ring_height)) == rings
    expect row.join(" ") == "{at + 1} {row_for(columns, sample, master)}"

    lines = description.lines().map(line => "{line.cut_text(" (").0.trim_suffix(".")}")
    expect lines[0] == "{at + 1}: {row[1]} to {row[2]}"
    expect lines[1..] == details_for(columns)
  }

  best = rows[0]
  for reason in parts[0].lines() {
    if reason.starts_with("Short overlap") {
      expect reason.contains("compares {best[4]} year") and reason.ends_with("needs {min_overlap}.")
    } else if reason.starts_with("Weak match") {
      expect reason.ends_with("scores {best[3]}, and a date needs 150.")
    } else if reason.starts_with("Near tie") {
      expect reason.ends_with("score {best[3]} and {rows[1][3]}.")
    }
  }

  supposing = if best[5] == "-" { "" } else { ", supposing {best[5..].join(" ")}" }
  expect report.text.lines()[0]
    == if report.is_dated { "Dated: {best[1]} to {best[2]}{supposing}." } else { "Undated." }
}

// Reads words such as `1718 missing, 1755 doubled`, wherever they are in a line.
fn edits_named(words: [Str]) -> List<Edit> {
  var edits = List<Edit>()
  for at in 1..words.size {
    year = words[at - 1].to_int() else continue
    kind = EditKind.from_name(words[at]) else continue
    edits.push(Edit { year, kind })
  }

  edits
}

test "all the dates in a verdict follow from the missing and doubled rings that it names" (
  seed: u16,
  max_edits: FewEdits,
) {
  set_time_limit(120s)
  (rings, years) = cut_sample(seed)
  pair =
    Pair(Strip { first_number: 1, heights: rings }, Strip { first_number: 1700, heights: years })
  report = answer(rings, years, Settings { ..usual, max_edits })
  for line in report.text.cut_text("\n\n").0.lines() {
    words = line.words().map(word => word.trim_chars(ascii_set(",.")))
    to = words.find("to") else continue
    if words[to - 2] == "rings" { continue }  // These are ring numbers, which slide.tests checks.
    first_year = words[to - 1].to_int() else panic("no first year")
    edits = edits_named(words)
    named = Placement { first_year, edits }
    expect words[to + 1].to_int() == pair.last_year(named)
    if words.find("score") is some(at) { expect words[at + 1].to_int() == pair.score(named) }
    if words.has("--edits") { expect line.ends_with("Raise --edits to {edits.size}.") }
  }
}

test "the headline and the details are the report, up to the blank line above its legend" (
  seed: u16,
  top: Top,
) {
  set_time_limit(120s)
  (rings, years) = cut_sample(seed)
  sample = Strip { first_number: 1, heights: rings }
  master = Strip { first_number: 1700, heights: years }
  settings = Settings { ..usual, top }
  reached = verdict.reach(Pair(sample, master), settings)
  report = crossdate(sample, master, settings)
  expect reached.is_dated() == report.is_dated
  expect headline(reached) + details(reached, sample, settings)
    == report.text.cut_text("\nThe sample is above").0
}

// Cuts 60 years from a master of 80, and moves a short stretch of them by one year.
fn cut_with_slipped_stretch(seed: u16) -> (List<Size>, List<Size>) {
  var rng = random.new(seed)
  years = List.filled_by(80, _ => pattern[rng.below(pattern.size)])
  var rings = copy years[10..70]
  at = 20 + rng.below(10)
  _ = rings.remove(at)
  rings.insert(at + rng.below(21) - 10, 0)
  (rings, years)
}

// Tries every pair of years for a missing ring and a doubled one.
fn best_score_with_two_edits(pair: Pair, first_year: Int) -> Int {
  inner = List.filled_by(pair.sample.size - 2, at => first_year + 1 + at)
  var scores = List<Int>()
  for missing in inner {
    for doubled in inner.filter(year => year != missing) {
      edits = [Edit { year: missing, kind: :missing }, Edit { year: doubled, kind: :doubled }]
      scores.push(pair.score(Placement { first_year, edits: edits.sorted_by(one => one.year) }))
    }
  }

  scores.max() else panic("too few rings")
}

test "a date names another reading just when one is close, and an undated verdict never does" {
  set_time_limit(120s)
  var named = 0, unnamed = 0
  for seed in 0..60 {
    (rings, years) = cut_with_slipped_stretch(u16(seed))
    expect not answer(rings, years, Settings { ..usual, min_overlap: 61 }).text.contains("Another")

    text = answer(rings, years).text
    if not text.starts_with("Dated: 1710 to 1769") { continue }

    pair =
      Pair(Strip { first_number: 1, heights: rings }, Strip { first_number: 1700, heights: years })
    plain = pair.score(Placement { first_year: 1710 })
    edited = best_score_with_two_edits(pair, 1710)
    if (plain - edited).abs() >= 20 {
      expect not text.contains("Another")
      unnamed += 1
      continue
    }

    line = text.lines()[1]
    edits = edits_named(line.words().map(word => word.trim_chars(ascii_set(",."))))
    expect line.starts_with("Another reading of these years scores {min(plain, edited)}, supposing")
    expect edits.size == if edited > plain { 0 } else { 2 }
    expect pair.score(Placement { first_year: 1710, edits }) == min(plain, edited)
    named += 1
  }

  expect named >= 3 and unnamed >= 3
}
