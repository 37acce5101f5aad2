part of rounds

proof fn same_witnesses(a: [Outcome], b: [Outcome]) {
  require is_permutation(a, b)

  claim is_permutation(
    a.filter_map(outcome => outcome.witness()),
    b.filter_map(outcome => outcome.witness()),
  )

  prove every wanted: Witness {
    a.filter_map(outcome => outcome.witness()).count_of(wanted)
      == b.filter_map(outcome => outcome.witness()).count_of(wanted)
  } by {
    // Each order has a witness as many times as there are outcomes that hold it.
    count_witness(a, wanted)
  }
}

proof fn count_witness(outcomes: [Outcome], wanted: Witness) {
  claim outcomes.filter_map(outcome => outcome.witness()).count_of(wanted)
    == outcomes.count(outcome => outcome.witness() == wanted)

  if outcomes.size > 0 { count_witness(outcomes[..outcomes.size - 1], wanted) }
}

proof fn same_master(master: Strip, a: [Outcome], b: [Outcome]) {
  require is_permutation(a, b)

  claim if new_master(master, a) returns one {
    if new_master(master, b) returns other { one == other }
  }

  same_witnesses(a, b)
  if new_master(master, a) returns _ and new_master(master, b) returns _ {
    chronology.order_is_ignored(
      master,
      a.filter_map(outcome => outcome.witness()),
      b.filter_map(outcome => outcome.witness()),
    )
  }
}

proof fn same_later_round(
  a: [Outcome],
  b: [Outcome],
  master: Strip,
  round: Int,
  settings: Settings,
) {
  require is_permutation(a, b), 1 < round <= Int.max_value()

  claim if later_round(a, master, round, settings) returns one {
    if later_round(b, master, round, settings) returns other { is_permutation(one, other) }
  }

  same_master(master, a, b)
}

// Two orders of the same samples have the same outcomes after each round, so neither stops first.
proof fn keep_in_step(
  a: [Sample],
  b: [Sample],
  one: List<Outcome>,
  other: List<Outcome>,
  round: Int,
  later: Int,
  master: Strip,
  settings: Settings,
) {
  require is_permutation(a, b), round <= later
  require are_after_round(one, round, a, master, settings)
  require are_after_round(other, later, b, master, settings)
  decreases later

  claim if round == later { is_permutation(one, other) } else { needs_another_round(one, round) }

  if round < later {
    prove every before: List<Outcome> {
      if are_after_round(before, later - 1, b, master, settings)
          and needs_another_round(before, later - 1) {
        needs_another_round(one, round)
      }
    } by {
      keep_in_step(a, b, one, before, round, later - 1, master, settings)
    }
  } else if round > 1 {
    prove every first: List<Outcome> {
      every second: List<Outcome> {
        if are_after_round(first, round - 1, a, master, settings)
            and are_after_round(second, round - 1, b, master, settings) {
          if later_round(first, master, round, settings) returns x {
            if later_round(second, master, round, settings) returns y { is_permutation(x, y) }
          }
        }
      }
    } by {
      keep_in_step(a, b, first, second, round - 1, round - 1, master, settings)
      same_later_round(first, second, master, round, settings)
    }
  }
}
