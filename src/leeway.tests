import ./placement { Edit, EditKind }

fn leeway(sample: List<Size>, master: List<Size>, year: Int, kind: EditKind) -> (Int, Int) {
  placement = Placement { first_year: 0, edits: [Edit { year, kind }] }
  years_for_edit(Pair { sample, master, master_start: 0 }, placement, 0)
}

test "an edit may be anywhere in a run of empty years" {
  expect leeway([0, 20, 0, 0, 20, 0], [0, 20, 0, 0, 0, 20, 0], 3, :missing) == (2, 4)
  expect leeway([0, 20, 0, 0, 0, 0, 20, 0], [0, 20, 0, 0, 0, 20, 0], 3, :doubled) == (2, 4)
}

test "the run may be a long one" {
  quiet = List.filled(200, Size(0))
  year = each(1, 100, 201)
  expect leeway([20] + quiet + [20], [20, 0] + quiet + [20], year, :missing) == (1, 201)
}

test "a strong mark on the master pins a missing ring down, and a weak one doesn't" {
  expect leeway([0, 20, 0, 0, 20, 0], [0, 20, 0, 20, 0, 20, 0], 3, :missing) == (3, 3)
  expect leeway([0, 20, 0, 0, 20, 0], [0, 20, 0, 19, 0, 20, 0], 3, :missing) == (2, 4)
}

test "an edit stays strictly inside the overlap" {
  expect leeway([0, 0, 0, 0], [0, 0, 0, 0, 0, 0, 0], 2, :missing) == (1, 3)
  expect leeway([0, 0, 0, 0, 0, 0, 0, 0, 0], [0, 0, 0, 0, 0], 2, :doubled) == (1, 3)
}

test "an edit can pass another one, but can't share its year" {
  pair = Pair { sample: [0, 0, 0, 0, 0], master: [0, 0, 0, 0, 0], master_start: 0 }
  edits: List<Edit> = [Edit { year: 1, kind: :missing }, Edit { year: 2, kind: :doubled }]
  expect years_for_edit(pair, Placement { first_year: 0, edits }, 0) == (1, 3)
  expect years_for_edit(pair, Placement { first_year: 0, edits }, 1) == (2, 3)
}
