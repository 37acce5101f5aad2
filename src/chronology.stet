// Builds a site's new master from the says of the given master and of the dated samples.
import ./score
import ./strip { Strip }
import ./witness { Witness }

part proofs/chronology

// A year's height is its mean strength divided by this.
const strength_per_stroke = 3

// How many of the samples have a say in a year.
spec fn voices(samples: [Witness], year: Int) -> Int {
  samples.count(sample => sample.stated_say(year) is not none)
}

// Whether two samples that aren't cut from the same wood have a say in a year.
pub spec fn has_two_witnesses(samples: [Witness], year: Int) -> Bool {
  any one in samples {
    any other in samples {
      one.wood != other.wood
        and one.stated_say(year) is not none
        and other.stated_say(year) is not none
    }
  }
}

spec fn total(samples: [Witness], year: Int) -> Int {
  samples.sum(sample => sample.stated_say(year) else 0)
}

// Whether a height is a third of the mean of a year's says, to the nearest whole number, halves up.
spec fn is_stated_height(height: Int, given: Size?, samples: [Witness], year: Int) -> Bool {
  count = voices(samples, year) + if given is none { 0 } else { 1 }
  sum = total(samples, year) + (given else 0)
  3 * count * (2 * height - 1) <= 2 * sum < 3 * count * (2 * height + 1)
}

pub fn build(master: Strip, samples: [Witness]) -> Strip {
  spec master_stop = master.first_number + master.heights.size

  // It has all of the master's years, and no year is added on the word of one sample.
  claim result.first_number <= master.first_number
  claim result.first_number + result.heights.size >= master_stop
  claim every year in result.first_number..result.first_number + result.heights.size {
    master.first_number <= year < master_stop or has_two_witnesses(samples, year)
  }

  // It grows as far as it can.
  claim not has_two_witnesses(samples, result.first_number - 1)
  claim not has_two_witnesses(samples, result.first_number + result.heights.size)

  claim every at, height in result.heights {
    year = result.first_number + at
    given = score.strengths(master.heights).get(year - master.first_number)
    is_stated_height(height, given, samples, year)
  }

  var first = master.first_number, stop = first + master.heights.size
  while can_add(samples, first - 1) { first -= 1 }
  while can_add(samples, stop) { stop += 1 }

  strengths = score.strengths(master.heights)
  heights = List.filled_by(stop - first, at => {
    height_in(first + at, strengths.get(first + at - master.first_number), samples)
  })

  Strip { first_number: first, heights }
}

// Two pieces of one core are still the word of one sample.
fn can_add(samples: [Witness], year: Int) -> Bool {
  claim result == has_two_witnesses(samples, year)

  first = samples.first_where(sample => sample.say(year) is not none) else return false
  samples.any(other => other.say(year) is not none and other.wood != first.wood)
}

// `given` is the master's say, if it has that year.
fn height_in(year: Int, given: Size?, samples: [Witness]) -> Size {
  claim is_stated_height(result, given, samples, year)

  var says = says_in(samples, year)
  if given is some(strength) { says.push(strength) }
  height_for(says)
}

fn says_in(samples: [Witness], year: Int) -> List<Size> {
  claim result.size == voices(samples, year)
  claim result.sum() == total(samples, year)

  samples.filter_map(sample => sample.say(year))
}

// Adding half of the divisor rounds to the nearest height, with halves going up.
fn height_for(says: [Size]) -> Size {
  claim 3 * says.size * (2 * result - 1) <= 2 * says.sum() < 3 * says.size * (2 * result + 1)

  divisor = strength_per_stroke * says.size
  (2 * says.sum() + divisor) / (2 * divisor)
}

// The order of the samples changes nothing in the new master.
pub proof fn order_is_ignored(master: Strip, a: [Witness], b: [Witness]) {
  require is_permutation(a, b)

  claim if build(master, a) returns one {
    if build(master, b) returns other { one == other }
  }

  if build(master, a) returns one {
    if build(master, b) returns other {
      // Where one stops growing for lack of says, so does the other.
      same_says(a, b, other.first_number - 1)
      same_says(a, b, other.first_number + other.heights.size)
      prove one.first_number == other.first_number
    }
  }
}
