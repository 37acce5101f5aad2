// Its strengths are 5, 0 and 15.
fn given() -> Strip { Strip { first_number: 1700, heights: [1, 0, 3] } }

// Samples with different says are of different wood.
fn from(first_year: Int, says: List<Size?>) -> Witness {
  Witness { wood: says.map(say => say else 0), first_year, says }
}

fn piece_of_core(first_year: Int, says: List<Size?>) -> Witness {
  Witness { wood: [1, 2, 3, 4, 5], first_year, says }
}

test height_for {
  [0]       => 0
  [1]       => 0
  [2]       => 1
  [3, 0]    => 1
  [9, 0]    => 2
  [8, 0]    => 1
  [4, 4, 5] => 1
  [4, 5, 5] => 2
}

test "with nothing dated, the master is only rescaled" {
  expect build(given(), []) == Strip { first_number: 1700, heights: [2, 0, 5] }
}

test "an empty column is a say, and having no say isn't" {
  expect build(given(), [from(1700, [none, 12, 0])]).heights == [2, 2, 3]
}

test "one sample adds no year" {
  expect build(given(), [from(1698, [9, 9, none, none, none, 9, 9])]) == build(given(), [])
}

test "two samples add the years that both have a say in, at either end" {
  samples = [from(1697, [9, 9, 0, none, none, none, 6, 9]), from(1698, [3, 0]), from(1703, [12])]
  expect build(given(), samples) == Strip { first_number: 1698, heights: [2, 0, 2, 0, 5, 3] }
}

test "growth stops at the first year with one say, even if later ones have two" {
  samples = [from(1703, [3, 3, 3, 3]), from(1703, [3, none, 3, 3])]
  expect build(given(), samples).heights == [2, 0, 5, 1]
}

test "pieces of one core add no year between them, but each has its say in the master's" {
  pieces = [piece_of_core(1699, [9, none, 9, none, 9]), piece_of_core(1699, [9, none, 9, none, 6])]
  expect build(given(), pieces) == Strip { first_number: 1700, heights: [2, 2, 5] }
}

test "pieces of one core add the years that another sample has a say in too" {
  samples = [piece_of_core(1703, [9, 9]), piece_of_core(1703, [9, 6]), from(1703, [0])]
  expect build(given(), samples).heights == [2, 0, 5, 2]
}
