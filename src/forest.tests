// Grows trees whose true dates are known, to see whether the scoring and its limits give good
// answers. The seeds are fixed, so a count only changes when the scoring does.
import random
import ./placement { Pair }
import ./search
import ./strip { Strip }
import ./verdict

const trees = 200
const master_years = 400
const sample_years = 100

type Tree = whole | lacks_a_ring | doubles_a_ring | from_elsewhere

data Tally { right: Int = 0, undated: Int = 0, a_year_off: Int = 0, wrong: Int = 0 }

// Roughly normal, with a mean of 0 and a standard deviation of 1.
fn noise(edit rng: random.Rng) -> F64 {
  var total = 0.0
  for _ in 0..12 { total += rng.float() }
  total - 6.0
}

// Marks about a quarter of the rings, with strokes of up to `tallest`.
fn plot(widths: [F64], tallest: Int, first_number: Int) -> Strip {
  heights = widths.map(width => {
    Size(((-width - 0.7) / 1.5 * F64(tallest)).ceil().to_int_clamped(0, tallest))
  })

  Strip { first_number, heights }
}

// A tree's ring widths have a correlation of 0.85 with its climate.
fn grow(tree: Tree, climate: [F64], edit rng: random.Rng) -> List<F64> {
  var widths = List<F64>()
  for weather in climate {
    felt = if tree == :from_elsewhere { noise(edit rng) } else { weather }
    widths.push(0.85 * felt + 0.527 * noise(edit rng))
  }

  match tree {
    :whole | :from_elsewhere => {}
    :lacks_a_ring => {
      driest = climate[25..75].find_min_by(weather => weather) else panic("no years")
      _ = widths.remove(25 + driest)
    }
    :doubles_a_ring => widths.insert(25 + rng.below(50), noise(edit rng))
  }

  widths
}

fn date_forest(tree: Tree) -> Tally {
  var rng = random.new(1), tally = Tally {}
  for _ in 0..trees {
    var climate = List<F64>()
    for _ in 0..master_years { climate.push(noise(edit rng)) }
    start = rng.below(master_years - sample_years)
    widths = grow(tree, climate[start..start + sample_years], edit rng)

    pair = Pair(plot(widths, 4, 1), plot(climate, 5, 0))
    ranked = search.rank(pair, 2)
    error = max(
      (ranked[0].placement.first_year - start).abs(),
      (ranked[0].last_year - (start + sample_years - 1)).abs(),
    )
    if not verdict.doubts(ranked, 30, search.best_past_limit(pair, ranked[0], 2)).is_empty() {
      tally.undated += 1
    } else if tree == :from_elsewhere or error > 1 {
      tally.wrong += 1
    } else if error == 1 {
      tally.a_year_off += 1
    } else {
      tally.right += 1
    }
  }

  tally
}

// README.md quotes these counts.
test "whole trees" {
  set_time_limit(120s)
  expect date_forest(:whole) == Tally { right: 186, undated: 13, a_year_off: 1 }
}

test "trees that lack a ring" {
  set_time_limit(120s)
  expect date_forest(:lacks_a_ring) == Tally { right: 169, undated: 27, a_year_off: 4 }
}

test "trees with a doubled ring" {
  set_time_limit(120s)
  expect date_forest(:doubles_a_ring) == Tally { right: 180, undated: 20 }
}

test "trees that aren't in the master" {
  set_time_limit(120s)
  expect date_forest(:from_elsewhere) == Tally { undated: 197, wrong: 3 }
}
