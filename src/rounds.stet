// Dates a site's samples in rounds, each against the master that the rounds before it built.
import parallel
import ./chronology
import ./placement { Pair }
import ./report
import ./sample { Sample }
import ./strip { Strip }
import ./verdict { Settings, Verdict }
import ./witness { Witness }

part proofs/rounds

// How a sample did in the latest round that tried it. It has no says unless that round dated it.
pub data Outcome { sample: Sample, round: Int, verdict: Verdict, says: List<Size?> }

pub fn Outcome.is_dated(self) -> Bool { @verdict.is_dated() }

fn Outcome.witness(self) -> Witness? {
  claim (result is not none) == @is_dated()
  claim if result is some(found) {
    found.wood == @sample.wood
      and found.first_year == @verdict.best.placement.first_year
      and found.says == @says
  }

  if not @is_dated() { return none }

  Witness { wood: @sample.wood, first_year: @verdict.best.placement.first_year, says: @says }
}

spec fn Outcome.has_say(self, year: Int) -> Bool {
  @witness() is some(found) and found.stated_say(year) is not none
}

spec fn adds_no_lone_year(built: Strip, master: Strip, outcomes: [Outcome]) -> Bool {
  every year in built.first_number..built.first_number + built.heights.size {
    master.first_number <= year < master.first_number + master.heights.size or any one in outcomes {
      any other in outcomes {
        one.sample.wood != other.sample.wood and one.has_say(year) and other.has_say(year)
      }
    }
  }
}

// Whether the rounds get as far as this one, and it leaves these outcomes.
spec fn are_after_round(
  outcomes: [Outcome],
  round: Int,
  samples: [Sample],
  master: Strip,
  settings: Settings,
) -> Bool {
  decreases round

  if round <= 1 {
    return round == 1
      and first_round(samples, master, settings) returns _
      and first_round(samples, master, settings) == outcomes
  }

  round <= Int.max_value() and any before: List<Outcome> {
    are_after_round(before, round - 1, samples, master, settings)
      and needs_another_round(before, round - 1)
      and later_round(before, master, round, settings) returns _
      and later_round(before, master, round, settings) == outcomes
  }
}

// An outcome for each sample, in the order given, and the last master that was built.
pub data Site { outcomes: List<Outcome>, master: Strip }

pub fn date_site(samples: [Sample], master: Strip, settings: Settings) -> Site {
  claim result.outcomes.map(outcome => outcome.sample) == samples

  // The new master comes from the given one and the dated samples, and from nothing else.
  claim new_master(master, result.outcomes) returns _
  claim result.master == new_master(master, result.outcomes)

  // No year is added on the word of one sample, however many pieces of it there are.
  claim adds_no_lone_year(result.master, master, result.outcomes)

  // It stops at the first round that leaves no need for another.
  claim any last: Int {
    are_after_round(result.outcomes, last, samples, master, settings)
      and not needs_another_round(result.outcomes, last)
  }

  var round = 1, outcomes = first_round(samples, master, settings)
  while needs_another_round(outcomes, round) {
    invariant are_after_round(outcomes, round, samples, master, settings)

    round += 1
    outcomes = later_round(outcomes, master, round, settings)
  }

  Site { master: new_master(master, outcomes), outcomes }
}

fn needs_another_round(outcomes: [Outcome], round: Int) -> Bool {
  outcomes.any(outcome => not outcome.is_dated())
    and outcomes.any(outcome => outcome.is_dated() and outcome.round == round)
}

fn new_master(master: Strip, outcomes: [Outcome]) -> Strip {
  claim adds_no_lone_year(result, master, outcomes)

  witnesses = outcomes.filter_map(outcome => outcome.witness())
  chronology.build(master, witnesses)
}

fn first_round(samples: [Sample], master: Strip, settings: Settings) -> List<Outcome> {
  parallel.map(samples, sample => attempt(sample, master, 1, settings))
}

fn later_round(
  outcomes: [Outcome],
  master: Strip,
  round: Int,
  settings: Settings,
) -> List<Outcome> {
  // A date is final.
  claim result.size == outcomes.size
  claim every at, outcome in outcomes {
    if outcome.is_dated() { result[at] == outcome }
  }

  built = new_master(master, outcomes)
  parallel.map(outcomes, outcome => retry(outcome, built, round, settings))
}

fn retry(outcome: Outcome, master: Strip, round: Int, settings: Settings) -> Outcome {
  if outcome.is_dated() { outcome } else { attempt(outcome.sample, master, round, settings) }
}

fn attempt(sample: Sample, master: Strip, round: Int, settings: Settings) -> Outcome {
  // A round dates a sample exactly when a run on it alone would.
  claim if report.crossdate(sample.rings, master, settings) returns alone {
    result.is_dated() == alone.is_dated
  }

  claim result.verdict.best == verdict.candidates(Pair(sample.rings, master), settings.max_edits)[0]
  claim result.sample == sample and result.round == round

  pair = Pair(sample.rings, master)
  reached = verdict.reach(pair, settings)
  says = if reached.is_dated() { witness.says(pair, reached.best.placement) } else { [] }
  Outcome { sample, round, verdict: reached, says }
}

// An undated sample never changes the new master, wherever it comes.
pub proof fn undated_is_ignored(master: Strip, outcomes: [Outcome], at: Size) {
  require at < outcomes.size and not outcomes[at].is_dated()

  claim if new_master(master, outcomes) returns built {
    if new_master(master, outcomes.without(at)) returns other { built == other }
  }
}

// The order of the samples changes no sample's outcome, and nothing in the new master.
pub proof fn order_is_ignored(a: [Sample], b: [Sample], master: Strip, settings: Settings) {
  require is_permutation(a, b)

  claim if date_site(a, master, settings) returns one {
    if date_site(b, master, settings) returns other {
      is_permutation(one.outcomes, other.outcomes) and one.master == other.master
    }
  }

  if date_site(a, master, settings) returns one {
    if date_site(b, master, settings) returns other {
      // Both stop after the same round.
      prove every last: Int {
        every other_last: Int {
          if are_after_round(one.outcomes, last, a, master, settings)
              and not needs_another_round(one.outcomes, last)
              and are_after_round(other.outcomes, other_last, b, master, settings)
              and not needs_another_round(other.outcomes, other_last) {
            is_permutation(one.outcomes, other.outcomes)
          }
        }
      } by {
        if last <= other_last {
          keep_in_step(a, b, one.outcomes, other.outcomes, last, other_last, master, settings)
        } else {
          keep_in_step(b, a, other.outcomes, one.outcomes, other_last, last, master, settings)
        }
      }

      same_master(master, one.outcomes, other.outcomes)
    }
  }
}
