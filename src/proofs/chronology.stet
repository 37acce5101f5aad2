part of chronology

proof fn same_says(a: [Witness], b: [Witness], year: Int) {
  require is_permutation(a, b)

  claim voices(a, year) == voices(b, year) and total(a, year) == total(b, year)
}

proof fn one_height(one: Int, other: Int, given: Size?, a: [Witness], b: [Witness], year: Int) {
  require voices(a, year) == voices(b, year) and total(a, year) == total(b, year)
  require is_stated_height(one, given, a, year) and is_stated_height(other, given, b, year)

  claim one == other
}
