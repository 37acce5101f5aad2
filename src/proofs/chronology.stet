part of chronology

proof fn same_says(a: [Witness], b: [Witness], year: Int) {
  require is_permutation(a, b)

  claim voices(a, year) == voices(b, year) and total(a, year) == total(b, year)
}
