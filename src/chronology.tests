// Its strengths are 5, 0 and 15.
fn given() -> Strip { Strip { first_number: 1700, heights: [1, 0, 3] } }

fn from(first_year: Int, says: List<Size?>) -> Witness { Witness { first_year, says } }

test height_for {
  [0]       => 0
  [1]       => 0
  [2]       => 1
  [3, 0]    => 1
  [9, 0]    => 2
  [8, 0]    => 1
  [4, 4, 5] => 1
  [4, 5, 5] => 2
}

test "with nothing dated, the master is only rescaled" {
  expect build(given(), []) == Strip { first_number: 1700, heights: [2, 0, 5] }
}

test "an empty column is a say, and having no say isn't" {
  expect build(given(), [from(1700, [none, 12, 0])]).heights == [2, 2, 3]
}

test "one sample adds no year" {
  expect build(given(), [from(1698, [9, 9, none, none, none, 9, 9])]) == build(given(), [])
}

test "two samples add the years that both have a say in, at either end" {
  samples = [from(1697, [9, 9, 0, none, none, none, 6, 9]), from(1698, [3, 0]), from(1703, [12])]
  expect build(given(), samples) == Strip { first_number: 1698, heights: [2, 0, 2, 0, 5, 3] }
}

test "growth stops at the first year with one say, even if later ones have two" {
  samples = [from(1703, [3, 3, 3, 3]), from(1703, [3, none, 3, 3])]
  expect build(given(), samples).heights == [2, 0, 5, 1]
}
