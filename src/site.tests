import ./fixtures { pattern, usual }

fn whole(heights: List<Size>) -> Sample { Sample.whole(Strip { first_number: 1, heights }) }

// Two samples, which add two years at each end of a master of forty.
fn grown_from(first_number: Int) -> SiteReport {
  samples = [whole([1, 0] + pattern + [0, 1]), whole([2, 0] + pattern + [0, 2])]
  crossdate(["a", "b"], samples, Strip { first_number, heights: pattern }, usual)
}

fn one_ring_named(name: Text) -> Text {
  crossdate([name], [whole([2])], Strip { first_number: 1700, heights: [1] }, usual).text
}

test "a sample's summary is a comment, and the totals come just above the master" {
  expect one_ring_named("a.txt").lines() == [
    "# a.txt, round 1",
    "# Undated.",
    "# Short overlap: the best candidate compares 1 year, and a date needs 30.",
    "# Weak match: the best candidate scores 30, and a date needs 150.",
    "#",
    "# Rank  First  Last  Score  Overlap  Supposing",
    "#    1   1700  1700     30        1  -",
    "",
    "# Samples dated: 0 of 1. Years added: 0.",
    "1700 + 1700",
    "     |",
    "     |",
    "     |",
  ]
}

test "the years added at both ends are counted" {
  report = grown_from(1700)
  expect report.passes
  expect report.text.contains("\n\n# Samples dated: 2 of 2. Years added: 4.\n1698 --+")
}

test "a line break in a file's name can't add a row to the master" {
  expect one_ring_named("a\n1699 -\n\n#").starts_with("# a\\n1699 -\\n\\n#, round 1\n")
  expect one_ring_named("a\rb\t\\é").starts_with("# a\\rb\t\\é, round 1\n")
}

test "a master may grow to the first and last years that a label can give, and no further" {
  expect grown_from(-2147483646).text.contains("\n-2147483648 ")
  expect grown_from(-2147483647) fails :year_out_of_range(-2147483649)
  expect grown_from(2147483606).text.contains(" 2147483647\n")
  expect grown_from(2147483607) fails :year_out_of_range(2147483648)
}

type Height = Int where 0 <= it <= 9
type Heights = List<Height> where 1 <= it.size <= 20

test "the output reads back as the new master, with any name and at any width" (
  name: Text,
  rings: Heights,
  years: Heights,
  first_number: i16,
  width: verdict.Count,
) {
  samples = [whole(rings.map(height => Size(height)))]
  master = Strip { first_number, heights: years.map(height => Size(height)) }
  settings = Settings { ..usual, width }
  if rings == years {
    expect crossdate([name], samples, master, settings) fails :copied(0, 1)
    return
  }

  expect strip.read(crossdate([name], samples, master, settings).text, :master)
    == rounds.date_site(samples, master, settings).master
}

type Place = Int where 0 <= it < 12

// No two runs of its rings are alike, so no piece is a copy of another.
const core: List<Size> = [1, 2, 3, 4, 5, 6, 7, 8, 9, 10, 11, 12]

fn piece(one_end: Size, other_end: Size) -> Sample {
  start = min(one_end, other_end)
  rings = Strip { first_number: 1, heights: core[start..max(one_end, other_end) + 1] }
  Sample { rings, wood: core, start }
}

test "a site of pieces is refused exactly when it has one of their rings twice" (
  first: (Place, Place),
  rest: List<(Place, Place)>,
) {
  samples = ([first] + rest.first_items(2)).map(((one, other)) => piece(one, other))
  rings = samples.flat_map(one => one.rings.heights)
  names: List<Text> = samples.map(_ => "core")
  master = Strip { first_number: 1700, heights: pattern }
  is_refused = crossdate(names, samples, master, usual).text.is_empty() catch _ { true }
  expect is_refused == (Set.of(rings).size < rings.size)
}
