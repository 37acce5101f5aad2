// Grows trees whose true dates are known, to see whether the scoring and its limits give good
// answers. The seeds are fixed, so a count only changes when the rules do.
import random
import ./fixtures { usual }
import ./placement { Pair }
import ./rounds { Outcome }
import ./sample { Sample }
import ./slide { Side }
import ./strip { Strip }
import ./verdict

const trees = 200
const master_years = 400
const sample_years = 100

// Where in a tree its missing or doubled ring may be.
type Part = middle_half | anywhere | near_an_end

type Tree = whole | lacks_a_ring(Part) | lacks_a_run | doubles_a_ring(Part) | from_elsewhere

// Counts the ends of the dated trees, of which each has two.
data Ends { off: Int = 0, off_unwarned: Int = 0, right_but_warned: Int = 0 }

data Tally { right: Int = 0, undated: Int = 0, a_year_off: Int = 0, wrong: Int = 0 }

// Roughly normal, with a mean of 0 and a standard deviation of 1.
fn noise(edit rng: random.Rng) -> F64 {
  var total = 0.0
  for _ in 0..12 { total += rng.float() }
  total - 6.0
}

// Marks about a quarter of the rings, with strokes of up to `tallest`.
fn plot(widths: [F64], tallest: Int, first_number: Int) -> Strip {
  heights = widths.map(width => {
    Size(((-width - 0.7) / 1.5 * F64(tallest)).ceil().to_int_clamped(0, tallest))
  })

  Strip { first_number, heights }
}

// Counts from 0. A tree that lacked its very first or last ring would just be a shorter one.
fn Part.years(self) -> List<Int> {
  inner = List.filled_by(sample_years - 2, at => at + 1)
  inner.filter(year => match self {
    :middle_half => 25 <= year < 75
    :anywhere => true
    :near_an_end => year < 10 or year >= 90
  })
}

// A tree's ring widths have a correlation of 0.85 with its climate.
fn grow(tree: Tree, climate: [F64], edit rng: random.Rng) -> List<F64> {
  var widths = List<F64>()
  for weather in climate {
    felt = if tree == :from_elsewhere { noise(edit rng) } else { weather }
    widths.push(0.85 * felt + 0.527 * noise(edit rng))
  }

  match tree {
    :whole | :from_elsewhere => {}
    :lacks_a_ring(part) => {
      driest = part.years().min_by(year => climate[year]) else panic("no years")
      _ = widths.remove(driest)
    }
    :lacks_a_run => {
      years = Part.middle_half.years()
      first = years[rng.below(years.size - 5)]
      widths.remove_range(first, first + 6)
    }
    :doubles_a_ring(part) => {
      years = part.years()
      widths.insert(years[rng.below(years.size)], noise(edit rng))
    }
  }

  widths
}

fn date_forest(tree: Tree) -> (Tally, Ends) {
  var rng = random.new(1), tally = Tally {}, ends = Ends {}
  for _ in 0..trees {
    var climate = List<F64>()
    for _ in 0..master_years { climate.push(noise(edit rng)) }
    start = rng.below(master_years - sample_years)
    widths = grow(tree, climate[start..start + sample_years], edit rng)

    reached = verdict.reach(Pair(plot(widths, 4, 1), plot(climate, 5, 0)), usual)
    :dated(warnings) = reached.finding else {
      tally.undated += 1
      continue
    }

    first_error = (reached.best.placement.first_year - start).abs()
    last_error = (reached.best.last_year - (start + sample_years - 1)).abs()
    error = max(first_error, last_error)
    if tree == :from_elsewhere or error > 1 {
      tally.wrong += 1
    } else if error == 1 {
      tally.a_year_off += 1
    } else {
      tally.right += 1
    }

    for (side, years_off) in [(Side.older, first_error), (Side.newer, last_error)] {
      is_warned = warnings.loose_ends.any(loose => loose.side == side)
      if tree == :from_elsewhere or years_off > 0 {
        ends.off += 1
        if not is_warned { ends.off_unwarned += 1 }
      } else if is_warned {
        ends.right_but_warned += 1
      }
    }
  }

  (tally, ends)
}

// README.md quotes these counts.
test "whole trees" {
  set_time_limit(120s)
  (tally, ends) = date_forest(:whole)
  expect tally == Tally { right: 186, undated: 13, a_year_off: 1 }
  expect ends == Ends { off: 1, off_unwarned: 0, right_but_warned: 338 }
}

test "trees that lack a ring anywhere" {
  set_time_limit(120s)
  (tally, ends) = date_forest(:lacks_a_ring(:anywhere))
  expect tally == Tally { right: 132, undated: 45, a_year_off: 23 }
  expect ends == Ends { off: 23, off_unwarned: 0, right_but_warned: 255 }
}

test "trees that lack a ring in their middle half" {
  set_time_limit(120s)
  (tally, ends) = date_forest(:lacks_a_ring(:middle_half))
  expect tally == Tally { right: 169, undated: 27, a_year_off: 4 }
  expect ends == Ends { off: 4, off_unwarned: 0, right_but_warned: 309 }
}

// Too few marks lie beyond such a ring to pay its penalty, so that end is often dated a year off.
test "trees that lack a ring near an end" {
  set_time_limit(120s)
  (tally, ends) = date_forest(:lacks_a_ring(:near_an_end))
  expect tally == Tally { right: 20, undated: 72, a_year_off: 107, wrong: 1 }
  expect ends == Ends { off: 108, off_unwarned: 2, right_but_warned: 129 }
}

// The shorter side may have too few marks to gain 100, and then the longer one dates the whole
// tree.
test "trees that lack six rings in a row" {
  set_time_limit(120s)
  (tally, ends) = date_forest(:lacks_a_run)
  expect tally == Tally { undated: 177, wrong: 23 }
  expect ends == Ends { off: 23, off_unwarned: 1, right_but_warned: 21 }
}

test "trees with a doubled ring anywhere" {
  set_time_limit(120s)
  (tally, ends) = date_forest(:doubles_a_ring(:anywhere))
  expect tally == Tally { right: 141, undated: 27, a_year_off: 31, wrong: 1 }
  expect ends == Ends { off: 32, off_unwarned: 0, right_but_warned: 287 }
}

test "trees with a doubled ring in their middle half" {
  set_time_limit(120s)
  (tally, ends) = date_forest(:doubles_a_ring(:middle_half))
  expect tally == Tally { right: 179, undated: 21 }
  expect ends == Ends { off: 0, off_unwarned: 0, right_but_warned: 330 }
}

test "trees with a doubled ring near an end" {
  set_time_limit(120s)
  (tally, ends) = date_forest(:doubles_a_ring(:near_an_end))
  expect tally == Tally { right: 34, undated: 69, a_year_off: 97 }
  expect ends == Ends { off: 97, off_unwarned: 0, right_but_warned: 153 }
}

test "trees that aren't in the master" {
  set_time_limit(120s)
  (tally, ends) = date_forest(:from_elsewhere)
  expect tally == Tally { undated: 197, wrong: 3 }
  expect ends == Ends { off: 6, off_unwarned: 0, right_but_warned: 0 }
}

const sites = 25
const cores = 20
const site_years = 300

// A site's master has only its last 150 years, so many cores are mostly or wholly outside it.
const years_before_master = 150

// Of the wrong dates, `passed_on` counts those from later rounds whose first year is off by just as
// much as that of an overlapping core from an earlier round.
data SiteTally { first_round: Tally = Tally {}, last_round: Tally = Tally {}, passed_on: Int = 0 }

// A core's outcome, and its true first year.
data Core { outcome: Outcome, start: Int }

// How many years too late its first and last rings are dated.
fn Core.errors(self) -> (Int, Int)? {
  if not @outcome.is_dated() { return none }

  date = @outcome.verdict.best
  (date.placement.first_year - @start, date.last_year - (@start + sample_years - 1))
}

fn Tally.add(edit self, errors: (Int, Int)?, is_in_master: Bool) {
  match errors.map(((first, last)) => max(first.abs(), last.abs())) {
    none => @undated += 1
    some(0) if is_in_master => @right += 1
    some(1) if is_in_master => @a_year_off += 1
    else => @wrong += 1
  }
}

fn Core.repeats_error_of(self, other: Core) -> Bool {
  some((error, _)) = @errors() else return false
  error != 0
    and other.errors()?.0 == error
    and other.outcome.round < @outcome.round
    and (other.start - @start).abs() < sample_years
}

// If the site isn't in the master, its trees share a climate that has nothing to do with that one.
fn date_sites(tree: Tree, is_in_master: Bool) -> SiteTally {
  var rng = random.new(1), tally = SiteTally {}
  for _ in 0..sites {
    climate = List.filled_by(site_years, _ => noise(edit rng))
    recorded = climate.map(weather => if is_in_master { weather } else { noise(edit rng) })
    master = plot(recorded[years_before_master..], 5, years_before_master)
    starts = List.filled_by(cores, _ => rng.below(site_years - sample_years))
    samples = starts.map(start => {
      Sample.whole(plot(grow(tree, climate[start..start + sample_years], edit rng), 4, 1))
    })

    outcomes = rounds.date_site(samples, master, usual).outcomes
    site = List.filled_by(cores, at => Core { outcome: outcomes[at], start: starts[at] })
    for core in site {
      tally.first_round.add(
        if core.outcome.round == 1 { core.errors() } else { none },
        is_in_master,
      )
      tally.last_round.add(core.errors(), is_in_master)
      if site.any(other => core.repeats_error_of(other)) { tally.passed_on += 1 }
    }
  }

  tally
}

// README.md quotes these counts too.
test "sites of whole trees" {
  set_time_limit(120s)
  expect date_sites(:whole, is_in_master: true) == SiteTally {
    first_round: Tally { right: 245, undated: 255 },
    last_round: Tally { right: 451, undated: 46, a_year_off: 2, wrong: 1 },
    passed_on: 0,
  }
}

test "sites of trees that each lack a ring" {
  set_time_limit(120s)
  expect date_sites(:lacks_a_ring(:anywhere), is_in_master: true) == SiteTally {
    first_round: Tally { right: 116, undated: 317, a_year_off: 66, wrong: 1 },
    last_round: Tally { right: 149, undated: 157, a_year_off: 177, wrong: 17 },
    passed_on: 101,
  }
}

test "sites that aren't in the master" {
  set_time_limit(120s)
  expect date_sites(:whole, is_in_master: false) == SiteTally {
    first_round: Tally { undated: 495, wrong: 5 },
    last_round: Tally { undated: 472, wrong: 28 },
    passed_on: 22,
  }
}
