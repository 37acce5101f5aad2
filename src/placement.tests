fn five_rings() -> Pair {
  Pair { sample: [10, 0, 20, 0, 5], master: [10, 0, 15, 20, 0, 5], master_start: 1700 }
}

fn years_and_rings(placement: Placement) -> List<(Int, Int, Int)> {
  placement.slots(5).map(slot => (slot.year, Int(slot.first_ring), Int(slot.rings)))
}

test "with no edits, each ring has a year" {
  placement = Placement { first_year: 1700 }
  expect five_rings().last_year(placement) == 1704
  expect five_rings().overlap(placement) == 5
  expect five_rings().score(placement) == 30 + 0 + 45 - 20 - 5
}

test "a missing ring moves the later rings on by a year" {
  placement = Placement { first_year: 1700, edits: [Edit { year: 1702, kind: :missing }] }
  expect years_and_rings(placement)
    == [(1700, 0, 1), (1701, 1, 1), (1702, 2, 0), (1703, 2, 1), (1704, 3, 1), (1705, 4, 1)]
  expect five_rings().last_year(placement) == 1705
  expect five_rings().overlap(placement) == 5
  expect five_rings().score(placement) == 30 + 0 - 60 + 60 + 0 + 15
}

test "a doubled ring moves the later rings back by a year" {
  placement = Placement { first_year: 1700, edits: [Edit { year: 1701, kind: :doubled }] }
  expect years_and_rings(placement) == [(1700, 0, 1), (1701, 1, 2), (1702, 3, 1), (1703, 4, 1)]
  expect five_rings().last_year(placement) == 1703
  expect five_rings().overlap(placement) == 3
  expect five_rings().score(placement) == 30 - 60 - 15 + 15
}

test "rings beyond either end of the master aren't compared" {
  expect five_rings().overlap(Placement { first_year: 1696 }) == 1
  expect five_rings().score(Placement { first_year: 1696 }) == 15
  expect five_rings().overlap(Placement { first_year: 1704 }) == 2
  expect five_rings().score(Placement { first_year: 1704 }) == -10 - 5
}
