import ./placement { Edit }

fn says_on(sample: List<Size>, master: List<Size>, date: Placement) -> List<Size?> {
  says(Pair { sample, master, master_start: 1700 }, date)
}

test "a pinned ring has its own strength as its say, even if its column is empty" {
  expect says_on([9, 0, 0, 0, 12], [10, 0, 5, 0, 10], Placement { first_year: 1700 })
    == [9, 0, 0, 0, 12]
}

test "a missing or doubled year has no say" {
  edits: List<Edit> = [Edit { year: 1702, kind: :missing }, Edit { year: 1704, kind: :doubled }]
  date = Placement { first_year: 1700, edits }
  expect says_on([11, 0, 0, 5, 6, 0, 12], [10, 0, 0, 0, 0, 0, 10], date)
    == [11, 0, none, 0, none, 0, 12]
}

test "a loose ring has no say in a year of the master" {
  expect says_on([0, 0, 10, 0, 12, 0], [0, 0, 10, 0, 10, 0], Placement { first_year: 1700 })
    == [none, none, 10, 0, 12, none]
}

test "a loose ring has a say outside the master, from the very next year" {
  expect says_on([7, 0, 0, 10, 0, 12, 0, 0, 8], [0, 10, 0, 10, 0], Placement { first_year: 1698 })
    == [7, 0, none, 10, 0, 12, none, 0, 8]
}

test "a sample has no say outside its own years" {
  witness = Witness { wood: [1, 2, 0], first_year: 1700, says: [4, none, 0] }
  expect [1699, 1700, 1701, 1702, 1703].map(year => witness.say(year)) == [none, 4, none, 0, none]
}
