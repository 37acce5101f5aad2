test "strips that differ by one empty ring, or only in their scale, aren't copies" {
  heights: List<List<Size>> = [[1, 2], [1, 2, 0], [0, 1, 2], [2, 4]]
  expect find_copy(heights.map(one => Strip { first_number: 1, heights: one })) is none
}

test "the pair that's named is the first to be complete, from its earliest item" {
  expect first_pair([1, 2, 2, 1], (one, other) => one == other) == (1, 2)
  expect first_pair([1, 2, 4], (one, other) => other - one >= 2) == (0, 2)
}
