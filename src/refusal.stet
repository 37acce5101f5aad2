// The reasons to refuse a site whose files are each in order.
import ./sample { Sample, share_a_ring }
import ./strip { Strip }

// Its positions are among the samples, with the master after them.
pub type Refusal =
  | copied(first: Size, second: Size)
  | overlapping(first: Size, second: Size)
  | cut_from_master(Size)
  | year_out_of_range(Int)  // no label could give it, so the output wouldn't read back

// Fails if any ring would count twice.
pub fn check_strips(samples: [Sample], master: Strip) {
  strips = samples.map(sample => sample.rings) + [master]
  if find_copy(strips) is some((first, second)) { fail Refusal.copied(first, second) }
  if find_overlap(samples) is some((first, second)) { fail Refusal.overlapping(first, second) }
  if samples.find_where(sample => sample.is_cut_from(master)) is some(at) {
    fail Refusal.cut_from_master(at)
  }
}

// Fails if a site's new master couldn't be labeled.
pub fn check_years(master: Strip) {
  for year in [master.first_number, master.last_number()] {
    if i32.of(year) is none { fail Refusal.year_out_of_range(year) }
  }
}

pub spec fn are_all_different(strips: [Strip]) -> Bool {
  every at, later in strips {
    every earlier in 0..at { strips[earlier].heights != later.heights }
  }
}

fn find_copy(strips: [Strip]) -> (Size, Size)? {
  claim (result is none) == are_all_different(strips)
  claim if result is some((first, second)) {
    first < second < strips.size and strips[first].heights == strips[second].heights
  }

  first_pair(strips, (one, other) => one.heights == other.heights)
}

pub spec fn have_no_ring_in_common(samples: [Sample]) -> Bool {
  every at, later in samples {
    every earlier in 0..at { not share_a_ring(samples[earlier], later) }
  }
}

fn find_overlap(samples: [Sample]) -> (Size, Size)? {
  claim (result is none) == have_no_ring_in_common(samples)
  claim if result is some((first, second)) {
    first < second < samples.size and share_a_ring(samples[first], samples[second])
  }

  first_pair(samples, (one, other) => one.overlaps(other))
}

// Finds the first item that clashes with an earlier one, and the first of those.
fn first_pair<T>(items: [T], clash: fn(T, T) -> Bool) -> (Size, Size)? {
  for at, later in items {
    if items[..at].find_where(other => clash(other, later)) is some(earlier) {
      return (earlier, at)
    }
  }

  none
}
