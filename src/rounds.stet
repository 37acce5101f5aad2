// Dates a site's samples in rounds, each against the master that the rounds before it built.
import parallel
import ./chronology
import ./placement { Pair }
import ./report { Settings }
import ./strip { Strip }
import ./witness { Witness }

// How a sample did in the latest round that tried it. It has a witness if that round dated it.
pub data Outcome { sample: Strip, round: Int, summary: Text, witness: Witness? }

pub fn Outcome.is_dated(self) -> Bool { @witness is not none }

// An outcome for each sample, in the order given, and the last master that was built.
pub data Site { outcomes: List<Outcome>, master: Strip }

pub fn date_site(samples: [Strip], master: Strip, settings: Settings) -> Site {
  claim result.outcomes.map(outcome => outcome.sample) == samples

  // The new master comes from the given one and the dated samples, and from nothing else.
  claim result.master == new_master(master, result.outcomes)

  var round = 1
  var outcomes = parallel.map(samples, sample => attempt(sample, master, round, settings))
  while needs_another_round(outcomes, round) {
    round += 1
    outcomes = retry(outcomes, new_master(master, outcomes), round, settings)
  }

  Site { master: new_master(master, outcomes), outcomes }
}

fn needs_another_round(outcomes: [Outcome], round: Int) -> Bool {
  outcomes.any(outcome => not outcome.is_dated())
    and outcomes.any(outcome => outcome.is_dated() and outcome.round == round)
}

fn new_master(master: Strip, outcomes: [Outcome]) -> Strip {
  chronology.build(master, outcomes.filter_map(outcome => outcome.witness))
}

// A date is final, so only the undated samples are tried again.
fn retry(outcomes: [Outcome], master: Strip, round: Int, settings: Settings) -> List<Outcome> {
  parallel.map(outcomes, outcome => {
    if outcome.is_dated() { outcome } else { attempt(outcome.sample, master, round, settings) }
  })
}

fn attempt(sample: Strip, master: Strip, round: Int, settings: Settings) -> Outcome {
  pair = Pair(sample, master)
  summary = report.summarize(pair, sample, settings)
  Outcome {
    sample,
    round,
    summary: summary.text,
    witness: if summary.is_dated { Witness(pair, summary.listed[0].placement) } else { none },
  }
}
