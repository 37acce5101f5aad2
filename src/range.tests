fn rings(first: Int, last: Int) -> Range { Range { first, last } }

test "a range follows the last colon" {
  expect split("core.txt:81..134") == ("core.txt", rings(81, 134))
  expect split("../a..b:-12..-3") == ("../a..b", rings(-12, -3))
  expect split("a:1..2:5..9") == ("a:1..2", rings(5, 9))
  expect split("a:007..-0") == ("a", rings(7, 0))
}

test "an argument that doesn't end in a range is a file's name" {
  name = each(
    "core.txt",
    "east:12",
    "1..2",
    "a:",
    "a:..",
    "a:1..",
    "a:..2",
    "a:-..2",
    "a:1.2",
    "a:1...2",
    "a:1..2..3",
    "a:+1..2",
    "a:1..+2",
    "a:--1..2",
    "a:1.. 2",
    "a:1_0..20",
    "a:1..2.txt",
    "a:1..2:",
    "a:1..2/b",
    "a:١..٢",
  )
  expect split(name) == (name, none)
}

test "any range reads back after any name" (name: Text, first: Int, last: Int) {
  argument = "{name}:{first}..{last}"
  expect split(argument) == (name, rings(first, last))
}

// Its rings are numbered from -2 to 3.
fn core() -> Strip { Strip { first_number: -2, heights: [1, 0, 2, 0, 0, 3] } }

test "a piece keeps its numbers, and the empty columns at its ends" {
  expect rings(-1, 2).cut(core()) == Strip { first_number: -1, heights: [0, 2, 0, 0] }
  expect rings(3, 3).cut(core()) == Strip { first_number: 3, heights: [3] }
  expect rings(-2, 3).cut(core()) == core()
}

test "a range is never turned around, or trimmed to fit" {
  expect rings(1, 0).cut(core()) fails :backward
  expect rings(-3, 0).cut(core()) fails :no_such_ring
  expect rings(0, 4).cut(core()) fails :no_such_ring
  expect rings(Int.min_value(), Int.max_value()).cut(core()) fails :no_such_ring
}

test "a number too large for an Int is a ring that the strip lacks" {
  argument = each("a:1..99999999999999999999", "a:-99999999999999999999..1")
  ("a", some(range)) = split(argument) else panic("it isn't read as a range")
  expect range.cut(core()) fails :no_such_ring
}
