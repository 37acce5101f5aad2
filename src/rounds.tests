import random
import ./fixtures { Fault, FewEdits, damage, usual }
import ./sample { Wood }
import ./score

const site_faults: List<Fault> = [
  :drop_a_ring,
  :drop_a_ring,
  :add_a_ring,
  :add_a_ring,
  :shuffle,
  :no_fault,
  :no_fault,
  :no_fault,
]

// Cuts up to six samples from 150 years, of which the master has the middle 50. A sample may have a
// few wrong marks, lack a ring, have one too many, or come from somewhere else. Some sites also
// have two overlapping pieces of their first sample. The command refuses those, but they're the
// simplest way to give one core two says in a year.
fn cut_site(seed: u16) -> (List<Sample>, Strip) {
  var rng = random.new(seed), samples = List<Sample>()
  years = List.filled_by(150, _ => mark(edit rng))
  for _ in 0..6 - rng.below(3) * rng.below(3) {
    start = 10 + rng.below(70)
    var heights = copy years[start..start + 45 + rng.below(25)]
    for _ in 0..rng.below(6) { heights[rng.below(heights.size)] = mark(edit rng) }
    damage(edit heights, edit rng, site_faults, mark)
    samples.push(Sample.whole(Strip { first_number: rng.below(100), heights }))
  }

  master = Strip { first_number: rng.below(200) - 100, heights: years[50..100] }
  if rng.below(3) == 0 {
    wood = copy samples[0].wood
    for start in [0, 3] {
      rings = Strip { first_number: start + 1, heights: wood[start..start + wood.size - 3] }
      samples.push(Sample { rings, wood, start })
    }
  }

  (samples, master)
}

fn mark(edit rng: random.Rng) -> Size { max(rng.below(9) - 4, 0) }

// The model works as a person would. It runs each sample alone, and reads the words of its verdict.
data Told { round: Int, summary: Text }

fn Outcome.summary(self, settings: Settings = usual) -> Text {
  report.headline(@verdict) + report.details(@verdict, @sample.rings, settings)
}

fn numbers_in(line: Str) -> List<Int> {
  line.words().filter_map(word => word.trim_chars(ascii_set(",.")).to_int())
}

data Say { year: Int, strength: Int, wood: Wood }

fn model_says(summary: Str, sample: Strip, wood: Wood, master: Strip) -> List<Say> {
  lines = summary.lines()
  loose = lines.filter(line => line.contains("pin down")).map(line => numbers_in(line))
  strengths = score.strengths(sample.heights)
  dates = numbers_in(lines[0])
  var says = List<Say>(), ring = 0
  for year in dates[0]..=dates[1] {
    if lines[0].contains(" {year} missing") { continue }
    if lines[0].contains(" {year} doubled") {
      ring += 2
      continue
    }

    is_loose = loose.any(named => named[0] <= sample.first_number + ring <= named[named.size - 1])
    is_outside = master.heights.get(year - master.first_number) is none
    if is_outside or not is_loose { says.push(Say { year, strength: strengths[ring], wood }) }
    ring += 1
  }

  says
}

fn woods_heard(says: [Say], year: Int) -> Int {
  Set.of(says.filter(say => say.year == year).map(say => say.wood)).size
}

fn model_master(says: [Say], given: Strip) -> Strip {
  var first = given.first_number, last = first + given.heights.size - 1
  while woods_heard(says, first - 1) >= 2 { first -= 1 }
  while woods_heard(says, last + 1) >= 2 { last += 1 }

  var heights = List<Size>()
  for year in first..=last {
    heard = says.filter(say => say.year == year).map(say => say.strength)
    heights.push((F64(heard.sum()) / F64(heard.size) / 3.0).round().to_int() else panic("no says"))
  }

  Strip { first_number: first, heights }
}

fn model_site(samples: [Sample], given: Strip, settings: Settings) -> (List<Told>, Strip) {
  var says = List<Say>()
  for at, strength in score.strengths(given.heights) {
    says.push(Say { year: given.first_number + at, strength, wood: given.heights })
  }

  var told = samples.map(_ => Told { round: 0, summary: "" }), master = copy given
  for round in 1..=samples.size {
    var newly_dated = 0
    for at, sample in samples {
      if told[at].summary.starts_with("Dated") { continue }
      alone = report.crossdate(sample.rings, master, settings).text
      told[at] = Told { round, summary: alone.cut_text("\nThe sample is above").0 }
      if alone.starts_with("Dated") {
        says.append(model_says(told[at].summary, sample.rings, sample.wood, master))
        newly_dated += 1
      }
    }

    master = model_master(says, given)
    if newly_dated == 0 { break }
  }

  (told, master)
}

test "a site is dated as the model dates it" (seed: u16, max_edits: FewEdits) {
  set_time_limit(120s)
  (samples, master) = cut_site(seed)
  settings = Settings { ..usual, max_edits, top: 2 }
  site = date_site(samples, master, settings)
  (told, built) = model_site(samples, master, settings)
  expect site.outcomes.map(outcome => Told {
    round: outcome.round,
    summary: outcome.summary(settings),
  }) == told

  expect site.outcomes.map(outcome => outcome.is_dated())
    == told.map(one => one.summary.starts_with("Dated"))
  expect site.master == built
}

test "the order of the samples changes no verdict, and nothing in the new master" (seed: u16) {
  set_time_limit(120s)
  (samples, master) = cut_site(seed)
  var rng = random.new(seed), order = List.filled_by(samples.size, at => at)
  rng.shuffle(edit order)
  site = date_site(samples, master, usual)
  expect date_site(order.map(at => copy samples[at]), master, usual)
    == Site { outcomes: order.map(at => copy site.outcomes[at]), master: site.master }
}

test "leaving out the undated samples changes nothing else" (seed: u16) {
  set_time_limit(120s)
  (samples, master) = cut_site(seed)
  site = date_site(samples, master, usual)
  dated = site.outcomes.filter(outcome => outcome.is_dated())
  expect date_site(dated.map(outcome => outcome.sample), master, usual)
    == Site { outcomes: dated, master: site.master }
}

test "a site of one sample adds no year, with or without its pieces" (seed: u16) {
  set_time_limit(120s)
  (samples, master) = cut_site(seed)
  for site in [copy samples[..1], samples.filter(sample => sample.wood == samples[0].wood)] {
    built = date_site(site, master, usual).master
    expect built.first_number == master.first_number and built.heights.size == master.heights.size
  }
}

// The tests above would say little if these sites never got past their first round.
test "the generated sites have late dates, edits, pieces, undated samples and growth at both ends" {
  set_time_limit(120s)
  var outcomes = List<Outcome>(), grew_both_ways = false
  for seed in 0..20 {
    (samples, master) = cut_site(u16(seed))
    site = date_site(samples, master, usual)
    outcomes.extend(site.outcomes)
    added_before = master.first_number - site.master.first_number
    if 0 < added_before < site.master.heights.size - master.heights.size { grew_both_ways = true }
  }

  late = outcomes.filter(outcome => outcome.is_dated() and outcome.round >= 2)
  expect grew_both_ways
  expect late.any(outcome => outcome.round >= 3)
  expect late.any(outcome => outcome.says.has(none))
  expect late.any(outcome => outcome.summary().lines()[0].contains("missing"))
  expect late.any(outcome => outcome.summary().lines()[0].contains("doubled"))
  expect outcomes.any(outcome => {
    outcome.sample.rings.heights != outcome.sample.wood
      and outcome.summary().contains("lie outside")
  })

  expect outcomes.any(outcome => not outcome.is_dated() and outcome.round >= 2)
}
